<!doctype html>
<html lang="en">
<head>
  <meta charset="utf-8">
  <meta name="viewport" content="width=device-width, initial-scale=1">
  <title>The Albatross Duet</title>
  <meta name="description" content="A musical puzzle. Teach two albatrosses until their dances are the same.">
  <meta name="theme-color" content="#0f1a28">
  <link rel="icon" href="icon.svg">
  %SCRIPTS%
  %STYLES%
</head>
<body></body>
</html>

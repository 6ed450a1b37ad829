/* The colors of each shore, for the picture and for the map. */
.midway {
  --sky-high: #34508c;
  --sky-middle: #b383a8;
  --sky-low: #ffc39c;
  --sun: #fff0c4;
  --sea: #2d7189;
  --land: #5b5b88;
  --turf: #1f3b44;
  --starlight: 0;
}

.espanola {
  --sky-high: #17558a;
  --sky-middle: #4a9db8;
  --sky-low: #d5dfb4;
  --sun: #ffe08a;
  --sea: #12677e;
  --land: #456f80;
  --turf: #33383a;
  --starlight: 0;
}

.taiaroa {
  --sky-high: #2b2356;
  --sky-middle: #8f4172;
  --sky-low: #f58d5c;
  --sun: #ffc978;
  --sea: #33305f;
  --land: #432b55;
  --turf: #1f2a3a;
  --starlight: 0.35;
}

.south_georgia {
  --sky-high: #080f28;
  --sky-middle: #15305a;
  --sky-low: #3a8a90;
  --sun: #b9d4e4;
  --sea: #10294a;
  --land: #1b3355;
  --turf: #24384f;
  --starlight: 0.9;
}

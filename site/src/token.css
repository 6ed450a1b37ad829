.token {
  container-type: inline-size;
  display: flex;
  flex: none;
  flex-direction: column;
  align-items: center;
  justify-content: center;
  width: var(--token-size);
  height: var(--token-size);
  border-radius: 22%;
  background: linear-gradient(#fff3, #fff0 60%), var(--token-color);
  color: #1b2238;
  box-shadow: 0 2px 5px #0006;
  user-select: none;
}

.call {
  border-radius: 50%;
  color: #fff;
  outline: max(1.5px, calc(var(--token-size) * 0.045)) solid var(--gold);
  outline-offset: calc(var(--token-size) * -0.045);
}

.token-bow { --token-color: #ff9d80 }
.token-clack { --token-color: #ffdc7a }
.token-sway { --token-color: #7fdfc4 }
.token-flap { --token-color: #b3bfff }
.token-moo { --token-color: #9c2459 }
.token-whinny { --token-color: #136245 }
.token-whistle { --token-color: #2544ad }

svg {
  width: 46cqw;
  height: 46cqw;
  fill: none;
  stroke: currentColor;
  stroke-width: 2.2;
  stroke-linecap: round;
  stroke-linejoin: round;
}

.call svg { width: 40cqw; height: 40cqw }

.name {
  font-size: 20cqw;
  font-weight: 700;
  line-height: 1.2;
}

.call .name { margin-bottom: 7cqw; font-size: 18cqw }

@container (width < 44px) {
  svg, .call svg { width: 60cqw; height: 60cqw }
  .name { position: absolute; opacity: 0 }
}

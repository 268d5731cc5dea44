.board {
  --play: #72c7f2;
  --hand: #f6c453;
  --crib: #ff8577;
  display: block;
  width: 100%;
  border-radius: 10px;
  background:
    repeating-linear-gradient(177deg, #0000 0 7px, #0000000f 8px 9px, #0000 10px 19px),
    linear-gradient(#754a2a, #5a351c);
  box-shadow: inset 0 1px 0 #fff3, inset 0 -3px 0 #0004;
}

path { stroke-linecap: round }
.holes { stroke: #24130a; stroke-width: 4 }
.passed { stroke: var(--kind); stroke-width: 5.5 }

.peg { stroke-width: 2; filter: drop-shadow(1px 2px 1px #0009) }
.peg.home { fill: #fffaf0; stroke: #24130a }
.peg.away { fill: #1b1b1b; stroke: #fffaf0 }

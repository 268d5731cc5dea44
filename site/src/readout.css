rect { fill: var(--chalk); fill-opacity: .12; pointer-events: none }

.readout {
  position: absolute;
  top: 330px;
  translate: 14px 0;
  z-index: 2;
  display: grid;
  gap: .1rem;
  width: max-content;
  max-width: 45%;
  padding: .55rem .75rem;
  border-radius: 8px;
  background: #081d15;
  box-shadow: 0 0 0 1px #f4ecd833, 0 6px 18px #0006;
  font-size: 13px;
  pointer-events: none;
}

.readout.flipped { translate: calc(-100% - 14px) 0 }
strong { color: var(--kind, var(--chalk)) }

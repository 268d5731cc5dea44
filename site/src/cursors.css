.shade { position: absolute; top: 26px; bottom: 0; background: #06170f8c; pointer-events: none }

.cursor { position: absolute; top: 0; bottom: 0; border-left: 1px solid #f4ecd840; pointer-events: none }
.cursor.pinned { border-color: var(--chalk) }
.cursor.parked { border-color: transparent }

.handle {
  position: absolute;
  top: 0;
  display: grid;
  place-items: center;
  width: 30px;
  height: 26px;
  background: var(--chalk);
  color: var(--baize);
  font-weight: 700;
  cursor: ew-resize;
  pointer-events: auto;
  touch-action: none;
}

/* The flags fly opposite ways, so that either can be picked up when they're at the same place. */
.cursor-a .handle { right: 0; border-radius: 13px 0 0 13px }
.cursor-b .handle { left: -1px; border-radius: 0 13px 13px 0 }
.parked .handle { background: var(--baize); color: var(--chalk); border: 1px dashed }

/* A finger gets more to aim at than it can see. */
.handle::after { content: ""; position: absolute; inset: -8px 0 -12px }

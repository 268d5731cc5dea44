.overview {
  display: block;
  width: calc(100% - 88px);
  height: 28px;
  margin: 6px 44px 0;
  overflow: visible;
  background: #0c271d;
  cursor: ew-resize;
  touch-action: pan-y;
}

path, rect { vector-effect: non-scaling-stroke }
path { stroke: var(--faint-chalk); stroke-opacity: .6; stroke-width: 2 }
rect { fill: var(--chalk); fill-opacity: .08; stroke: var(--chalk); stroke-opacity: .7 }

svg {
  display: block;
  width: 100%;
  outline-offset: -3px;
  -webkit-user-select: none;
  user-select: none;
}

svg:focus:not(:focus-visible) { outline: none; }
.can-cut { cursor: crosshair; touch-action: none; }

.wall { fill: var(--wall); }
.grout { fill: none; stroke: #fff; stroke-width: 2; opacity: 0.45; }
.counter { fill: #70492f; }
.board { fill: #f1ddb8; }
.board-edge { fill: #bd9763; }
.grain { fill: none; stroke: #c9a46c; stroke-width: 2; stroke-linecap: round; opacity: 0.25; }

.stroke { stroke: #47291a; stroke-width: 2.5; stroke-dasharray: 2 8; stroke-linecap: round; }
.preview-edge { stroke: #47291a; stroke-width: 8; stroke-linecap: round; }
.preview { stroke: #fff; stroke-width: 4; stroke-linecap: round; }

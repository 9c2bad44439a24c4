.stage { position: relative; grid-column: 1; }
.picture { border-radius: 14px; }

canvas {
  display: block;
  width: 100%;
  aspect-ratio: 1200 / 760;
  border-radius: 14px;
  cursor: pointer;
  touch-action: manipulation;
  user-select: none;
  -webkit-tap-highlight-color: transparent;
}

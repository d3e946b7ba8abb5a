.stage {
  position: relative;
  grid-area: stage;
  container-type: inline-size;
  min-height: 0;
  overflow: hidden;
  border-radius: 14px;
  background: #5f7f4a;
  user-select: none;
}

canvas {
  position: absolute;
  width: 100%;
  height: 100%;
  cursor: crosshair;
  touch-action: manipulation;
}

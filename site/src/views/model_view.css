.tools {
  display: flex;
  flex-wrap: wrap;
  align-items: center;
  justify-content: space-between;
  gap: 0.25rem 1rem;
  padding: 0.6rem 1rem;
  font-size: 0.85rem;
}

label { display: flex; align-items: center; gap: 0.6rem; margin: 0; white-space: nowrap }
input { width: 10rem }

canvas {
  position: absolute;
  inset: 0;
  width: 100%;
  height: 100%;
  outline-offset: -3px;
  cursor: grab;
  touch-action: none;
}

.pin {
  position: absolute;
  width: auto;
  padding: 0.1rem 0.5rem;
  border-radius: 1rem;
  background: #fff;
  box-shadow: 0 1px 4px rgb(0 0 0 / 0.35);
  color: #16302f;
  font-size: 0.75rem;
  white-space: pre;
  translate: -50% calc(-100% - 1.1rem);
}

.pin[aria-pressed="true"] { background: #16302f; color: #fff }
.pin::after { position: absolute; top: 100%; left: 50%; height: 1.1rem; border-left: 1.5px solid #16302f; content: "" }

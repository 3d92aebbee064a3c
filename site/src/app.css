.app {
  display: grid;
  grid-template: auto minmax(0, 1fr) / minmax(0, 1fr);
  height: 100dvh;
  gap: 0;
  padding: 0;
  border: 0;
  border-radius: 0;
}

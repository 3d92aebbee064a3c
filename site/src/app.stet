import ./views/outline { Outline }

view Page() {
  <main><Outline/></main>
}

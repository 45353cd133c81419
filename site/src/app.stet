import ./welcome { Welcome }

view Page() {
  <main><Welcome/></main>
}

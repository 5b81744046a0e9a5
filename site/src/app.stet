import ./ui/editor { Editor }

view Page() {
  <div class="app">
    <main><Editor/></main>
  </div>
}

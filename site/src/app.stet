import ./views/night { Night }

view Page() {
  <main class="dark"><Night/></main>
}

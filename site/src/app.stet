import ./yard { Yard }

view Page() {
  <main>
    <header class="masthead"><h1>"Now Both Shoes Are Stuck"</h1></header>
    <Yard/>
  </main>
}

import ./breed { Breed }

view Page() {
  <main class="flow narrow">
    <h1>"Rabbits by the Fair"</h1>
    <p>{Breed.pisan.rule()}</p>
  </main>
}

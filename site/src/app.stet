import ./gallery { Gallery }
import ./stage { Stage }

view Page() {
  <main>
    <header class="masthead">
      <hgroup>
        <h1>"The Whole Class Smiles"</h1>
        <p>"Which baby tooth falls out first? Let the class vote."</p>
      </hgroup>
    </header>
    <div class="theater">
      <Stage/>
      <Gallery/>
    </div>
  </main>
}

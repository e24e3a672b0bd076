import ./invented { invent_class }
import ./mouth { Smile }

view Page() {
  <main>
    <h1>"The Whole Class Smiles"</h1>
    <ul class="smiles">
      for child in invent_class(1).by_name() {
        <li><Smile child={child}/>{child.name.text}</li>
      }
    </ul>
  </main>
}

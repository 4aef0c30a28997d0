import icons { Icon }
import ./inputs
import ./views/controls { Controls }
import ./views/tree_picture { TreePicture }

view Page() {
  <main>
    <header class="masthead">
      <hgroup>
        <h1><Icon name={icons.tree_deciduous}/>"Growing a Price Tree"</h1>
        <p>"See how past sales turn into a suggested price, one question at a time."</p>
      </hgroup>
    </header>
    if inputs.current is some(study) {
      <div class="transport"><Controls/></div>
      <div class="stage">
        <section class="panel tree-panel" aria-label="Tree">
          <TreePicture grown={study.tree}/>
        </section>
      </div>
    }
  </main>
}

// What a visitor sees.
import ../../share/collation { Gathering }
import ../../share/condition { Findings }
import ./folds { GatheringTile }
import ./sign_in { SignInForm }

const octavo = Gathering { signature: "A", size: 8 }

fn lacking_a_leaf() -> Findings {
  var findings = Findings {}
  findings.set_condition(octavo.leaf(2), :missing)
  findings
}

pub view Welcome() {
  <div class="welcome">
    <GatheringTile gathering={octavo} findings={lacking_a_leaf()}/>
    <h1>"Leaf by Leaf"</h1>
    <p class="muted">"The condition of every book, before it leaves and when it comes back."</p>
  </div>
  <SignInForm/>
  <div class="welcome">
    <small class="muted">"If you're new here, ask the cataloger to invite you."</small>
  </div>
}

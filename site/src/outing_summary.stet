// How an outing is shown, wherever it's listed.
import icons { Icon }
import ../../share/outing { Details, Kind }

// `children` go below what the committee wrote.
pub view OutingSummary(details: Details, children: view()) {
  <div class="outing">
    <KindPicture kind={details.kind}/>
    <div class="words">
      <h3>{details.title}</h3>
      if not details.about.is_blank() { <p>{details.about}</p> }
      <p class="facts">
        <span><Icon name={icons.footprints}/>{details.walking.label}</span>
        if details.is_step_free { <span><Icon name={icons.accessibility}/>"No steps"</span> }
        if not details.price.is_blank() { <span><Icon name={icons.ticket}/>{details.price}</span> }
      </p>
      children()
    </div>
  </div>
}

pub view KindPicture(kind: Kind) {
  <span class="picture kind-{kind.name}"><Icon name={drawing(kind)}/></span>
}

fn drawing(kind: Kind) -> icons.Drawing {
  match kind {
    :garden => icons.flower_2
    :museum => icons.landmark
    :show => icons.drama
    :meal => icons.coffee
    :nature => icons.trees
    :water => icons.sailboat
    :shopping => icons.shopping_basket
    :other => icons.map_pin
  }
}

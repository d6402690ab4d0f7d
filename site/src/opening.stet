// What the page shows when it opens. Each of these wins over the ones after it:
// 1. the visit that's stored for this step of the tab's history, unless a new link has taken that
//    step's place;
// 2. whatever the address gives;
// 3. the defaults, which are the vars' first values.
import browser
import router
import ./links
import ./old_visit
import ./pieces
import ./visits
import ./writing

task open_page {
  old_visit.adopt()
  if visits.stored() is some(visit) and (visit.address == router.url or is_return()) {
    pieces.open(visit.piece)
    writing.write(visit.melody_text)
  } else {
    pieces.open(links.piece_in_address(pieces.present))
  }

  visits.start_keeping()
}

// Whether this page came by a reload, Back or Forward. The address can't tell, since it may have
// changed while the page was loading.
fn is_return() -> Bool {
  window.supports("navigation")
    and window.navigation.activation?.navigation_type is some(:reload | :traverse)
}

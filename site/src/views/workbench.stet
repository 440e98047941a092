// Takes the poster's place in the workshop. It sets out the pond, and shares what's made there.
import browser
import icons { Icon }
import widgets/toasts
import ../outing { Place }
import ../rules/arranging { Length, Piece }
import ../rules/challenge { challenge_from, longest_challenge }
import ../rules/link { link_for }
import ../rules/pond { Side }
import ../state/play
import ../state/workshop

const sides: List<Side> = [7, 9, 11, 15]
const lengths: List<Length> = [2, 3, 4, 5]

pub view Workbench() {
  <div class="workbench">
    if workshop.can_arrange { <Arranging/> } else { <Sharing/> }
  </div>
}

view Arranging() {
  series = play.series

  <Options label="Click to place">
    for piece in Piece.all {
      <button aria-pressed={workshop.piece == piece} on.click={workshop.choose_piece(piece)}>
        if piece == :duck { "Ducks" } else { "Rocks" }
      </button>
    }
  </Options>
  <Options label="Squares across">
    for side in sides {
      <button aria-pressed={series.pond.side == side} on.click={workshop.make(:resize(side))}>
        "{side}"
      </button>
    }
  </Options>
  <Options label="Syllables in the charm">
    for length in lengths {
      <button
        aria-pressed={series.now().charm.size == length}
        on.click={workshop.make(:set_length(length))}
      >
        "{length}"
      </button>
    }
  </Options>
  <div class="options">
    <button class="ghost small" on.click={workshop.make(:erase)}>
      <Icon name={icons.eraser}/>"Back to one duck"
    </button>
    <button
      class="ghost small"
      disabled={not workshop.can_put_back}
      on.click={workshop.make(:put_back)}
    >
      <Icon name={icons.undo_2}/>"Put it back"
    </button>
  </div>
}

view Options(label: Str, children: view()) {
  <div class="options">
    <span>{label}</span>
    <div class="segmented" role="group" aria-label={label}>children()</div>
  </div>
}

view Sharing() {
  live address = Place.challenge(link_for(play.series)).address()

  <h3>"Challenge a friend"</h3>
  if challenge_from(play.series) is not none {
    <p>"They’ll start where you did, with this flock on the poster."</p>
    <button class="primary" on.click={await copy_link(@address)}>
      <Icon name={icons.link}/>"Copy the link"
    </button>
    <a class="button ghost" href={@address}>"Try it yourself"</a>
  } else if play.series.spells() > longest_challenge {
    <p>"A challenge can have {longest_challenge} spells at most."</p>
  } else {
    <p>"A challenge has to end with some ducks, and not just the ones that it began with."</p>
  }
  <p>"Restart to move the ducks and rocks, or to whisper."</p>
}

fn copy_link(address: Href) {
  if await Clipboard.write("{window.location.origin}{window.location.pathname}{address}") {
    toasts.show("The link is copied.", kind: :success)
  } else {
    toasts.show(
      "This browser wouldn’t copy it. Choose “Try it yourself”, and copy that page’s address.",
      kind: :warning,
    )
  }
}

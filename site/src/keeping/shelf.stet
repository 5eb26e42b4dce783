// The shelf of the last few prints. Clicking one saves it.
import browser
import ./offers { Offer }
import ./ranking { Kept }
import ./saves

var pictures = List<Kept<File>>()

pub live has_unsaved_work = @pictures.any(kept => kept.label.is_unsaved_work(saves.saved))

pub fn wants(offer: Offer) -> Bool { ranking.wants(@pictures, offer) }

pub fn receive(offer: Offer, picture: File) {
  ranking.receive(edit @pictures, offer, picture, saves.saved)
}

pub view Shelf() {
  if @pictures.is_empty() { return }
  <fieldset class="shelf">
    <legend>"Recent prints"</legend>
    for kept in @pictures key kept.label.ending() {
      <button
        aria-label="Save {kept.label.title}"
        data-tip="Save {kept.label.title}"
        on.click={saves.save(kept.label, kept.picture)}
      >
        <img file={kept.picture} alt=""/>
      </button>
    }
  </fieldset>
}

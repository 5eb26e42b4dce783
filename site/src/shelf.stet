// Pictures of prints: the one that's asked for now, and a shelf of the last few that were finished.
import browser
import graphics { Texture }
import ./studio

const shelf_size = 4

data Picture { key number: Int, title: Text, file: File }

var pictures = List<Picture>()
var wants_download = false
var wants_shelving = false

pub fn save_picture() { @wants_download = true }

// The wait lets the last islands set.
task shelve_when_finished {
  run while studio.is_finished

  await sleep(3s)
  @wants_shelving = true
}

pub live wants_sheet = @wants_download or @wants_shelving

pub fn receive(sheet: Texture) {
  if replace(edit @wants_download, false) { download(sheet, studio.title) }
  if replace(edit @wants_shelving, false) { shelve(sheet, studio.plate_number, studio.title) }
}

action download(sheet: Texture, title: Text) {
  overlap if running

  Files.download(await to_png(sheet, title))
}

// A plate that's unsealed may finish a second time, and then replaces its earlier picture.
action shelve(sheet: Texture, number: Int, title: Text) {
  overlap if running

  file = await to_png(sheet, title)
  @pictures.retain(picture => picture.number != number)
  @pictures.insert(0, Picture { number, title, file })
  if @pictures.size > shelf_size { @pictures.truncate(shelf_size) }
}

fn to_png(sheet: Texture, title: Text) -> File {
  pixels = await sheet.read()
  var bytes = List<u8>()
  for pixel in pixels { bytes.put_le32(pixel) }

  canvas = OffscreenCanvas(sheet.width, sheet.height)
  pen = canvas.get_context("2d") else panic("a new canvas has a pen")
  pen.put_image_data(ImageData(Uint8ClampedArray(bytes), sheet.width), 0, 0)
  File([await canvas.convert_to_blob(type: "image/png")], "{title}.png", type: "image/png")
}

pub view Shelf() {
  if @pictures.is_empty() { return }
  <fieldset class="shelf">
    <legend>"Finished prints"</legend>
    for picture in @pictures {
      <button
        aria-label="Save {picture.title}"
        data-tip="Save {picture.title}"
        on.click={Files.download(picture.file)}
      >
        <img file={picture.file} alt=""/>
      </button>
    }
  </fieldset>
}

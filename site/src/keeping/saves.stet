// Hands a picture to the person, and remembers which prints have a file.
import browser
import ../labels { Label }

pub var saved = List<Label>()

pub fn save(label: Label, picture: File) {
  Files.download(picture)
  @saved.push(label)
}

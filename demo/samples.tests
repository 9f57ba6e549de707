const readme: [u8] = embed "../README.md"
const source: [u8] = embed "samples.stet"

test "README.md has each sample as it's tested here" {
  // The first two paragraphs are the file's comment and its imports.
  for paragraph in source.utf8_lossy().split_text("\n\n").list()[2..] {
    expect readme.contains(paragraph.replace("pub fn", "fn"))
  }
}

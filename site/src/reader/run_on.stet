// Follows a speech with no closing mark into the later paragraph that has its tag.
import ../prose/paragraph { Paragraph }
import ./clues { Subject }

// For each paragraph of a scene, the later paragraph's tag that covers it.
pub fn covering_tags(scene: [Frozen<Paragraph>]) -> List<Subject?> {
  var tags: List<Subject?> = List.filled(scene.size, none)
  var ahead: Subject? = none
  for number, paragraph in reverse scene {
    if paragraph.text.is_blank() { continue }
    if paragraph.is_break or not paragraph.leaves_speech_open() { ahead = none }
    if ahead is not none and paragraph.is_bare() { tags[number] = ahead }

    if not paragraph.opens_with_speech() {
      ahead = none
    } else if paragraph.quotes[0].clues.has_any_tag() {
      ahead = paragraph.quotes[0].clues.resolved_tag()
    }
  }

  tags
}

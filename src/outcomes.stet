// How a fix, a merge, a split or an undo ends, and what it replies.
import json { Json }
import server/db { Tx }
import ./access { Editor }
import ./edit_log { Edit }
import ./phrases { PhraseView }
import ./revisits { LessonInClass }
import ./survival { OldCard }

// A card as it is after an edit, and the cards whose histories it has. With none, it starts afresh.
pub data Descent is Json { card_id: Int, from_card_ids: List<Int> }

pub data Outcome {
  made: Edit,
  phrases: List<PhraseView>,
  histories: List<Descent>,
  ended_card_ids: List<Int>,  // The cards whose histories nothing carries on.
  lessons_to_revisit: List<LessonInClass>,
}

pub Outcome is Json { made as "edit" }

// Ends an edit that has left these phrases.
pub fn finish(
  editor: Editor,
  edit tx: Tx,
  made: Edit,
  phrase_ids: [Int],
  before: [OldCard],
  histories: [Descent],
) -> Outcome {
  edit_log.record_after(editor, edit tx, made, phrase_ids)
  instructor = editor.instructor
  Outcome {
    made,
    phrases: phrase_ids.map(id => phrases.show(instructor, edit tx, id)),
    histories,
    ended_card_ids: survival.ended_ids(before, histories.flat_map(each => each.from_card_ids)),
    lessons_to_revisit: revisits.lessons_missing(
      instructor,
      edit tx,
      histories.map(descent => descent.card_id),
    ),
  }
}

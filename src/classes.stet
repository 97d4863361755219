// A class has trainees and lessons. Each lesson teaches one deck.
import error
import json { Json }
import sql { Row }
import server/db { Page, Tx }
import server/http { Created }
import server/row
import server/row_ids { Id }
import server/verbs { Verbs }
import ./access { Classes, Editor, Instructor, Lessons }
import ./accounts { Account }
import ./decks
import ./inputs { Name, Paging }
import ./revisits

pub fn add_routes(edit router: http.Router<Text>) {
  router.read("GET /classes", list_classes)
  router.change("POST /classes", add_class)
  router.query("GET /classes/:id/trainees", list_trainees)
  router.change("PUT /classes/:id/trainees/:trainee_id", enroll)
  router.change("DELETE /classes/:id/trainees/:trainee_id", withdraw)
  router.query("GET /classes/:id/lessons", list_lessons)
  router.change("POST /classes/:id/lessons", add_lesson)
  router.change("POST /lessons/:id/taught", mark_taught)
}

pub data Class is Json, Row { id: Id<Classes>, name: Text }

pub fn find(instructor: Instructor, edit tx: Tx, id: Int) -> Class {
  error.found(tx.find<Class>(access.classes(instructor), id))
}

fn list_classes(instructor: Instructor, paging: Paging) -> Page<Class> {
  db.page<Class>(access.classes(instructor), "id", paging.page())
}

data NewClass is Json { name: Name }

fn add_class(instructor: Instructor, edit tx: Tx, new: NewClass) -> Created<Class> {
  Created(
    row.required(
      tx.execute_one<Class>(
        "insert into {access.classes(instructor)} (name) values ({new.name}) returning *"
      )
    )
  )
}

// ## Trainees

fn list_trainees(instructor: Instructor, edit tx: Tx, id: Int, paging: Paging) -> Page<Account> {
  class = find(instructor, edit tx, id)
  enrolled = access.enrollments(instructor).where("class_id = {class.id}")
  rows = access.accounts(instructor).where("id in (select enrollment.trainee_id from {enrolled})")
  tx.page<Account>(rows, "id", paging.page())
}

fn enroll(instructor: Instructor, edit tx: Tx, id: Int, trainee_id: Int) {
  class = find(instructor, edit tx, id)
  trainees = access.accounts(instructor).where("role = 'trainee'")
  trainee = error.found(tx.find<Account>(trainees, trainee_id))
  tx.execute("""
    insert into {access.enrollments(instructor)} (class_id, trainee_id)
    values ({class.id}, {trainee.id})
    on conflict do nothing
    """)
}

fn withdraw(instructor: Instructor, edit tx: Tx, id: Int, trainee_id: Int) {
  enrollments = access.enrollments(instructor)
  tx.must_change("delete from {enrollments} where class_id = {id} and trainee_id = {trainee_id}")
}

// ## Lessons

pub data Lesson is Json, Row {
  id: Id<Lessons>,
  class_id: Int,
  deck_id: Int,
  title: Text,
  taught_at: Moment?,  // When it was last taught, or none while it's only planned.
}

fn list_lessons(instructor: Instructor, edit tx: Tx, id: Int, paging: Paging) -> Page<Lesson> {
  class = find(instructor, edit tx, id)
  tx.page<Lesson>(access.lessons(instructor).where("class_id = {class.id}"), "id", paging.page())
}

data NewLesson is Json { title: Name, deck_id: Int }

fn add_lesson(instructor: Instructor, edit tx: Tx, id: Int, new: NewLesson) -> Created<Lesson> {
  class = find(instructor, edit tx, id)
  deck = decks.find(instructor, edit tx, new.deck_id)
  Created(row.required(tx.execute_one<Lesson>("""
    insert into {access.lessons(instructor)} (class_id, deck_id, title)
    values ({class.id}, {deck.id}, {new.title})
    returning *
    """)))
}

// Teaching a lesson again is what takes it off the list to revisit.
fn mark_taught(editor: Editor, edit tx: Tx, id: Int) -> Lesson {
  last_edit_id = row.required(tx.one<Int>("select coalesce(max(id), 0) from {editor.edits()}"))
  lesson = error.found(tx.execute_one<Lesson>("""
    update {access.lessons(editor.instructor)} set taught_at = now(), last_edit_id = {last_edit_id}
    where id = {id} returning *
    """))
  revisits.record_teaching(editor, edit tx, lesson)
  lesson
}

// The tables. The tests check every statement in the program against them.
import sql { Sql }
import server/db
import server/db_rules
import server/idempotency_sql

const schedule_checks: Sql = embed "schedule_checks.sql"

pub type Migrations {}

// At startup the server runs any of these that it hasn't run before. To change a table, add a step
// at the end, and never edit one that has run.
pub Migrations is db.Schema {
  steps = [
    // Another app has another id, so neither starts on the other's database.
    db.app_id("ee440f43ad202c67"),
    idempotency_sql.create_table,
    db.step(
      "create_account",
      """
        create table account (
          id bigserial primary key,
          name text not null,
          role text not null check (role in ('trainee', 'instructor', 'admin')),
          token_hash bytea unique);
        insert into account (name, role) values ('admin', 'admin')
        """,
    ),
    db.step(
      "create_phrase_and_card",
      """
        create table phrase (
          id bigserial primary key,
          text text not null,
          context text,
          meaning text not null,
          missing_word text,
          reply text);
        create table card (
          id bigserial primary key,
          phrase_id bigint not null references phrase,
          kind text not null check (kind in ('meaning', 'missing_word', 'reply')),
          prompt text not null,
          answer text not null);
        create unique index one_card_of_each_kind on card (phrase_id, kind)
        """,
    ),
    db.step(
      "create_deck",
      """
        create table deck (id bigserial primary key, name text not null);
        create table deck_phrase (
          deck_id bigint not null references deck,
          phrase_id bigint not null references phrase,
          primary key (deck_id, phrase_id));
        create index decks_by_phrase on deck_phrase (phrase_id)
        """,
    ),
    db.step(
      "create_class_and_lesson",
      """
        create table class (id bigserial primary key, name text not null);
        create table enrollment (
          class_id bigint not null references class,
          trainee_id bigint not null references account,
          primary key (class_id, trainee_id));
        create index classes_by_trainee on enrollment (trainee_id);
        create table lesson (
          id bigserial primary key,
          class_id bigint not null references class,
          deck_id bigint not null references deck,
          title text not null,
          taught_at timestamptz);
        create index lessons_by_class on lesson (class_id, id)
        """,
    ),
    db.step(
      "create_review_and_schedule",
      """
        create table review (
          id bigserial primary key,
          trainee_id bigint not null references account,
          card_id bigint not null references card,
          reviewed_at timestamptz not null,
          is_correct boolean not null);
        create index reviews_by_card on review (card_id, trainee_id);
        create table schedule (
          card_id bigint not null references card,
          trainee_id bigint not null references account,
          level integer not null,
          due_at timestamptz not null,
          primary key (card_id, trainee_id));
        create index schedules_by_trainee on schedule (trainee_id)
        """,
    ),
    db_rules.on_update("review_is_final", "review", "false"),
    db_rules.on_delete("review_is_kept", "review", "false"),
    db.step(
      "create_edit",
      """
        create table edit (
          id bigserial primary key,
          kind text not null check (kind in ('fix', 'merge', 'split')),
          instructor_id bigint not null references account,
          made_at timestamptz not null);
        alter table card
          add made_by bigint references edit,
          add retired_by bigint references edit;
        drop index one_card_of_each_kind;
        create unique index one_card_of_each_kind on card (phrase_id, kind) where retired_by is null
        """,
    ),
    // A review stays with the card that it was given for. A card's history is the reviews of its
    // sources, which are itself and every card that it carries on, however many edits ago.
    db.step(
      "create_card_source",
      """
        alter table phrase
          add made_by bigint references edit,
          add retired_by bigint references edit;
        create index phrases_by_edit on phrase (made_by);
        create table card_source (
          card_id bigint not null references card,
          source_id bigint not null references card,
          primary key (card_id, source_id));
        create index cards_by_source on card_source (source_id);
        insert into card_source select id, id from card
        """,
    ),
    // If a current card were another's source, its new reviews would leak into that one's history.
    db_rules.on_insert(
      "source_is_retired",
      "card_source",
      """
        new.source_id = new.card_id
          or exists (select 1 from card where card.id = new.source_id and card.retired_by is not null)
        """,
    ),
    // The cards that a lesson had when it was last taught, and the latest edit at that time.
    db.step(
      "create_taught_card",
      """
        create table taught_card (
          lesson_id bigint not null references lesson,
          card_id bigint not null references card,
          primary key (lesson_id, card_id));
        alter table lesson add last_edit_id bigint not null default 0;
        create index lessons_by_deck on lesson (deck_id)
        """,
    ),
    // An older build wouldn't record these, so it mustn't start.
    db.step(
      "add_earlier_answers",
      """
        alter table card add earlier_answers text[] not null default array[]::text[];
        update card set earlier_answers = array(
          select distinct source.answer from card_source join card source on source.id = source_id
          where card_id = card.id and source.answer <> card.answer)
        where made_by is not null
        """,
    ).block_rollback(),
    db_rules.on_update("source_is_final", "card_source", "false"),
    db_rules.on_delete("source_is_kept", "card_source", "false"),
    db_rules.on_insert(
      "card_is_its_own_source",
      "card",
      "exists (select 1 from card_source where card_id = new.id and source_id = new.id)",
    ),
    db_rules.on_update(
      "card_keeps_its_past",
      "card",
      """
        old.retired_by is null and new.kind = old.kind
          and (new.earlier_answers || new.answer) @> (old.earlier_answers || old.answer)
        """,
    ),
    db.step("index_cards_by_edit", "create index cards_by_edit on card (retired_by)"),
    // A card's other sources are exactly those of its predecessors. The database can't compare
    // answers, but a card remembers those that matched. So its predecessors are the cards of its
    // kind that its edit retired, and whose answers it remembers.
    db_rules.on_insert(
      "card_has_every_source",
      "card",
      """
        not exists (
          select 1 from card predecessor join card_source theirs on theirs.card_id = predecessor.id
          where predecessor.retired_by = new.made_by and predecessor.kind = new.kind
            and (new.earlier_answers || new.answer)
              @> (predecessor.earlier_answers || predecessor.answer)
            and not exists (
              select 1 from card_source own
              where own.card_id = new.id and own.source_id = theirs.source_id))
        """,
    ),
    db_rules.on_insert(
      "source_is_inherited",
      "card_source",
      """
        new.source_id = new.card_id or exists (
          select 1 from card heir
          join card predecessor on predecessor.retired_by = heir.made_by
          join card_source theirs on theirs.card_id = predecessor.id
          where heir.id = new.card_id and theirs.source_id = new.source_id
            and predecessor.kind = heir.kind
            and (heir.earlier_answers || heir.answer)
              @> (predecessor.earlier_answers || predecessor.answer))
        """,
    ),
    db.step("check_schedules", schedule_checks),
    // With one series for everyone, the gaps in a trainee's ids would count the others' answers.
    db.step(
      "number_reviews_by_trainee",
      """
        alter table review alter id drop default,
          drop constraint review_pkey, add primary key (trainee_id, id);
        drop sequence review_id_seq
        """,
    ).block_rollback(),
    // The first admin's token is ADMIN_TOKEN, and a stored one would outlast a change to that.
    db.step(
      "first_admin_has_no_stored_token",
      """
        update account set token_hash = null where id = 1;
        alter table account add constraint first_admin_has_no_stored_token
          check (id <> 1 or token_hash is null)
        """,
    ),
    // Each phrase that an edit took, and each that it left. An older build wouldn't record them, so
    // it mustn't start.
    db.step(
      "create_edit_phrase",
      """
        create table edit_phrase (
          edit_id bigint not null references edit,
          side text not null check (side in ('before', 'after')),
          phrase_id bigint not null references phrase,
          text text not null,
          context text,
          meaning text not null,
          missing_word text,
          reply text,
          deck_ids bigint[] not null,
          primary key (edit_id, side, phrase_id));
        create index edits_by_phrase on edit_phrase (phrase_id, edit_id)
        """,
    ).block_rollback(),
    // `edit_card` has the cards that an edit took, since it may reword one in place. A card that an
    // undo brings back `restores` the one that it was.
    db.step(
      "add_undo",
      """
        alter table edit
          add undoes bigint unique references edit,
          drop constraint edit_kind_check,
          add constraint edit_kind_check check (kind in ('fix', 'merge', 'split', 'undo')),
          add constraint only_an_undo_undoes check ((kind = 'undo') = (undoes is not null));
        alter table card add restores bigint references card;
        create table edit_card (
          edit_id bigint not null references edit,
          card_id bigint not null references card,
          prompt text not null,
          answer text not null,
          primary key (edit_id, card_id));
        create index edits_by_card on edit_card (card_id)
        """,
    ).block_rollback(),
    // The next two rules replace those on a card's sources, and say the same of any card that isn't
    // restored. One that is has exactly its original's sources, and the cards that carried that on.
    db_rules.on_insert(
      "card_has_every_source_it_is_due",
      "card",
      """
        not exists (
          select 1 from (
            select theirs.source_id as id
            from card predecessor join card_source theirs on theirs.card_id = predecessor.id
            where new.restores is null
              and predecessor.retired_by = new.made_by and predecessor.kind = new.kind
              and (new.earlier_answers || new.answer)
                @> (predecessor.earlier_answers || predecessor.answer)
            union all select source_id from card_source where card_id = new.restores
            union all select card_id from card_source where source_id = new.restores
          ) due
          where not exists (
            select 1 from card_source own where own.card_id = new.id and own.source_id = due.id))
        """,
    ),
    db_rules.on_insert(
      "source_is_inherited_or_restored",
      "card_source",
      """
        new.source_id = new.card_id or exists (
          select 1 from card heir
          join card predecessor on predecessor.retired_by = heir.made_by
          join card_source theirs on theirs.card_id = predecessor.id
          where heir.id = new.card_id and heir.restores is null and theirs.source_id = new.source_id
            and predecessor.kind = heir.kind
            and (heir.earlier_answers || heir.answer)
              @> (predecessor.earlier_answers || predecessor.answer)
        ) or exists (
          select 1 from card restored join card_source theirs on theirs.card_id = restored.restores
          where restored.id = new.card_id and theirs.source_id = new.source_id
        ) or exists (
          select 1 from card restored join card_source link on link.source_id = restored.restores
          where restored.id = new.card_id and link.card_id = new.source_id
            and link.card_id < restored.id)
        """,
    ),
    db_rules.drop("card_has_every_source"),
    db_rules.drop("source_is_inherited"),
    db_rules.on_insert(
      "restored_card_is_as_it_was",
      "card",
      """
        new.restores is null or exists (
          select 1 from card original join edit undo on undo.undoes = original.retired_by
          where original.id = new.restores and undo.id = new.made_by
            and original.phrase_id = new.phrase_id and original.kind = new.kind
            and original.answer = new.answer
            and (new.earlier_answers || new.answer) @> original.earlier_answers
        ) and not exists (
          select 1 from card_source link join card carrier on carrier.id = link.card_id
          where link.source_id = new.restores
            and carrier.answer <> all(new.earlier_answers || new.answer))
        """,
    ),
    // An older build that's still running mustn't make an edit that a later undo wouldn't know of.
    db_rules.on_insert(
      "edit_is_recorded",
      "edit",
      "exists (select 1 from edit_phrase where edit_id = new.id)",
    ),
  ]
}

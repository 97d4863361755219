-- Refuses a write that leaves a schedule wrong, stale or missing, or on a retired card. This is a
-- migration, so change it by adding another. It's a second statement of the spacing rule, and mustn't
-- replace the proved one in spacing.stet.

-- A mistake starts again, so only the last one matters.
create function replay(
  last_wrong_at timestamptz, right_times timestamptz[], out level integer, out due_at timestamptz
) language plpgsql stable as $$
declare
  right_at timestamptz;
begin
  level := 0;
  due_at := coalesce(last_wrong_at + interval '10 minutes', '-infinity');
  foreach right_at in array array(select unnest(right_times) order by 1) loop
    if right_at >= due_at then
      level := least(level + 1, 7);
      due_at := right_at + interval '24 hours' * (1 << (level - 1));
    end if;
  end loop;
end $$;

-- Cards that have the same reviews, as the parts of a split do, are replayed once between them.
-- The settings keep one plan, by indexes, since planning takes longer than checking an answer does.
create function check_schedules(card_ids bigint[], trainee_ids bigint[]) returns void
language plpgsql set jit = off set enable_seqscan = off set plan_cache_mode = force_generic_plan as $$
begin
  if exists (
    with alike as (
      select array_agg(card.id) as ids, array(
        select source_id from card_source
        where card_source.card_id = card.id
          and exists (select 1 from review where review.card_id = source_id)
        order by 1) as source_ids
      from card where card.id = any(card_ids) and card.retired_by is null
      group by source_ids
    ), expected as (
      select unnest(alike.ids) as card_id, history.trainee_id, replay.level, replay.due_at
      from alike, lateral (
        select trainee_id,
          max(reviewed_at) filter (where not is_correct) as last_wrong_at,
          array_agg(reviewed_at) filter (where is_correct) as right_times
        from review where card_id = any(alike.source_ids) and trainee_id = any(trainee_ids)
        group by trainee_id
      ) history, replay(history.last_wrong_at, history.right_times)
    ), stored as (
      select * from schedule where card_id = any(card_ids) and trainee_id = any(trainee_ids)
    )
    select 1 from expected full join stored using (card_id, trainee_id)
    where (stored.level, stored.due_at) is distinct from (expected.level, expected.due_at)
  ) then
    raise 'a schedule differs from what its history gives';
  end if;
end $$;

-- An answer and an edit are checked as they commit, once they've stored their schedules.
create function check_review() returns trigger language plpgsql as $$
begin
  perform check_schedules(
    array(select card_id from card_source where source_id = new.card_id), array[new.trainee_id]);
  return null;
end $$;

create constraint trigger review_is_scheduled after insert on review
  initially deferred for each row execute function check_review();

create index cards_by_maker on card (made_by);

create function check_edit() returns trigger language plpgsql as $$
begin
  perform check_schedules(
    array(select id from card where made_by = new.id or retired_by = new.id),
    array(select id from account));
  return null;
end $$;

create constraint trigger edit_is_scheduled after insert on edit
  initially deferred for each row execute function check_edit();

-- A write to a schedule is checked at once, unless this transaction's edit is going to check it.
create function check_written() returns trigger
language plpgsql set jit = off as $$
declare
  card_ids bigint[] := array(
    select id from card
    where id = any(array(select distinct card_id from written)) and not exists (
      select 1 from edit
      where edit.id = coalesce(card.retired_by, card.made_by)
        and edit.xmin = pg_current_xact_id()::xid));
begin
  if cardinality(card_ids) > 0 then
    perform check_schedules(card_ids, array(select distinct trainee_id from written));
  end if;
  return null;
end $$;

create trigger check_inserted after insert on schedule
  referencing new table as written execute function check_written();
create trigger check_updated after update on schedule
  referencing new table as written execute function check_written();
create trigger check_deleted after delete on schedule
  referencing old table as written execute function check_written()

// What the server saves, and the rules that it follows. Rows are held in memory, and each change is
// synced to a log on disk before the reply is sent.
import time
import server/members
import server/private_rows { Private }
import server/saved_state
import server/store
import ./history
import ./notices
import ./roles { Role }
import ./rows {
  Address, Listing, ListingIndexes, MailingIndexes, Movement, MovementIndexes, Promise,
  PromiseIndexes, Reason, ReminderIndexes, Request, RequestIndexes, UserName, Variety,
  VarietyIndexes,
}
import ./rules

pub type Listings = store.Table<Text, Listing, store.InMemory, ListingIndexes>
pub type Requests = store.Table<Text, Request, store.InMemory, RequestIndexes>
pub type Promises = store.Table<Text, Promise, store.InMemory, PromiseIndexes>

// Each table is by id, unless it says otherwise.
pub type State {
  // By user id. Show these to others, and not email addresses.
  pub names: store.Table<Text, UserName> = store.Table(),
  pub varieties: store.Table<Text, Variety, store.InMemory, VarietyIndexes> = store.Table(),
  pub listings: Listings = store.Table(),

  // Each listing that a packet was given from, as it was just before it ended. It can still take
  // over a promise.
  pub ended_listings: Listings = store.Table(),

  // The ended listings whose last packet was given, which can return. The rest were taken down.
  pub run_out: store.Table<Text, ()> = store.Table(),

  // The packets left across all members, by the id of each variety that has ever been listed.
  pub totals: store.Table<Text, Size> = store.Table(),

  // By variety, oldest first.
  pub history: store.Table<(Text, Text), Movement, store.InMemory, MovementIndexes> = store.Table(),
  pub requests: Requests = store.Table(),

  // Where to mail each request's packet, by the request's id. Only access.address can read one.
  pub addresses: store.Table<Text, Private<Address>> = store.Table(),
  pub promises: Promises = store.Table(),

  // Why a grower has asked to be released, and when to next remind them. Both are by promise.
  pub appeals: store.Table<Text, Reason> = store.Table(),
  pub reminders: store.Table<Text, Moment, store.InMemory, ReminderIndexes> = store.Table(),

  // When to next look whether a gift is still unsent, by the request's id.
  pub mailing_reminders: store.Table<Text, Moment, store.InMemory, MailingIndexes> = store.Table(),
}

pub State is store.Tables

pub const database = saved_state.Database<State>.new()

// Users sign in with an email address that they've shown is theirs. Their session is in a cookie.
pub const store_options: saved_state.Options = saved_state.Options {
  members: members.Options {
    token_transport: :cookie,
    names: :confirmed_emails,
    // So that an admin who leaves can be removed by another. Any admin can then demote or disable
    // the rest.
    top_role: Role.admin.rank(),
  },
}

pub State is saved_state.Stored {
  keeps_members = true
  keeps_jobs = true
  staff_role = Role.curator.rank()  // The lowest rank for an export that takes `Staff`.

  fn add_to_change(before: State, edit after: State, edit tx: saved_state.Tx) {
    history.add_movements(before, edit after, edit tx)
    notices.add_notices(before, edit after, edit tx)
  }

  // This runs after every change, whichever mutation, job or sign-up made it. If a rule is broken,
  // nothing is saved. Each `proved require` has `stet prove` show that no change can break one.
  fn rules(before: State, after: State, edit tx: saved_state.Tx) {
    // A new table won't compile until it's listed here, as a reminder to give it a rule.
    State {
      names,
      varieties: _,
      listings: _,
      ended_listings: _,
      run_out: _,
      totals: _,
      history: _,
      requests: _,
      addresses: _,
      promises: _,
      appeals: _,
      reminders: _,
      mailing_reminders: _,
    } = after

    actor = rules.Actor { id: tx.user_id, is_curator: tx.role >= Role.curator.rank() }
    today = time.date(tx.now)

    only_own_name = names.all_changes(before.names, (member_id, _, _) => member_id == tx.user_id)
    kept_names =
      tx.keeps_rule("only a curator can set someone else's name", only_own_name or actor.is_curator)
    proved require kept_names

    is_history_fixed = after.history.all_old_rows(before.history, _ => false)
    kept_history = tx.keeps_rule("history is never rewritten", is_history_fixed)
    proved require kept_history

    tx.guard_rule(
      "each change to a listing's count has its own movement in the history",
      rules.movements_match_changes(before, after, tx.now),
    )

    kept_appeals = tx.keeps_rule(
      "only its grower can appeal a promise",
      rules.growers_keep_appeals(before, after, actor),
    )
    proved require kept_appeals

    kept_catalog = tx.keeps_rule(
      "only a curator can change the catalog or a scarce level",
      rules.curators_keep_catalog(before, after, actor),
    )
    proved require kept_catalog

    kept_listings = tx.keeps_rule(
      "only its owner can add or change a listing",
      rules.owners_keep_listings(before, after, actor),
    )
    proved require kept_listings

    kept_seed = tx.keeps_rule(
      "a listing's variety, source and year never change",
      rules.listings_keep_their_seed(before, after),
    )
    proved require kept_seed

    kept_ended = tx.keeps_rule(
      "a listing that has ended is remembered if it was shared",
      rules.shared_listings_are_remembered(before, after),
    )
    proved require kept_ended

    kept_run_out = tx.keeps_rule(
      "a listing that was taken down never counts as having run out",
      rules.only_gifts_run_listings_out(before, after),
    )
    proved require kept_run_out

    kept_room = tx.keeps_rule(
      "a member has up to 2,000 listings, and up to 10 of one variety",
      rules.listings_are_within_limits(before, after),
    )
    proved require kept_room

    tx.guard_rule(
      "a member lists or recounts up to 3,000 times in a day",
      rules.movements_are_within_limit(before, after, tx.now),
    )

    kept_requests = tx.keeps_rule(
      "a request is made by its asker, and answered once by its giver",
      rules.requests_go_in_order(before, after, actor),
    )
    proved require kept_requests

    kept_losses = tx.keeps_rule(
      "a packet is reported lost only 21 days or more after it was mailed",
      rules.losses_wait_for_the_mail(before, after, tx.now),
    )
    proved require kept_losses

    kept_addresses = tx.keeps_rule(
      "only the asker says where a packet goes",
      rules.askers_keep_addresses(before, after, actor),
    )
    proved require kept_addresses

    kept_corrections = tx.keeps_rule(
      "a gift's address is corrected up to three times, and only while it's unsent",
      rules.corrections_are_counted(before, after),
    )
    proved require kept_corrections

    kept_scarcity = tx.keeps_rule(
      "a scarce packet goes only to someone who promises seed, isn't overdue and owes none of it",
      rules.scarce_gifts_go_to_savers(before, after, today),
    )
    proved require kept_scarcity

    kept_ownership = tx.keeps_rule(
      "a gift takes one packet from its giver's own listing",
      rules.gifts_come_from_owners(before, after, actor),
    )
    proved require kept_ownership

    kept_singles = tx.keeps_rule(
      "gifts that are made at once come from one listing, and go to different members",
      rules.nobody_gets_two_at_once(before, after),
    )
    proved require kept_singles

    kept_promised = tx.keeps_rule(
      "a gift for a promise begins that promise",
      rules.gifts_begin_promises(before, after, today),
    )
    proved require kept_promised

    kept_outcomes = tx.keeps_rule(
      "a promise stands until it's kept, released or called off",
      rules.promises_stand(before, after, actor, today),
    )
    proved require kept_outcomes

    kept_reopening = tx.keeps_rule(
      "a promise is open again if its seed is taken down within 90 days, unshared",
      rules.early_removals_reopen_promises(before, after, today),
    )
    proved require kept_reopening

    kept_spares = tx.keeps_rule(
      "a promise isn't reopened while a later listing could keep it",
      rules.listed_seed_keeps_promises(before, after),
    )
    proved require kept_spares

    kept_counts = tx.keeps_rule(
      "a record doesn't count packets that are taken back within 90 days",
      rules.records_count_real_packets(before, after, today),
    )
    proved require kept_counts

    kept_limit = tx.keeps_rule(
      "a promised date is from 60 days to three years off",
      rules.dates_are_within_limit(before, after, today),
    )
    proved require kept_limit

    kept_growing = tx.keeps_rule(
      "no new promise is kept, or falls due, less than 60 days after its gift",
      rules.seed_takes_time_to_grow(before, after),
    )
    proved require kept_growing

    kept_waiting = tx.keeps_rule(
      "an asker calls off a gift only after 21 days, or while its giver is disabled",
      rules.askers_wait_to_call_off(
        before,
        after,
        tx.now,
        id => tx.members.get(id)?.disabled == true,
      ),
    )
    proved require kept_waiting

    kept_endings = tx.keeps_rule(
      "a call-off ends an open promise, and isn't made while that's kept",
      rules.call_offs_end_promises(before, after, today),
    )
    proved require kept_endings

    kept_clear = tx.keeps_rule(
      "a called-off gift never leaves its asker overdue or barred",
      rules.called_off_gifts_owe_nothing(before, after),
    )
    proved require kept_clear

    kept_credit = tx.keeps_rule(
      "a record doesn't count a packet that's called off within 90 days",
      rules.call_offs_are_taken_back(before, after, today),
    )
    proved require kept_credit

    kept_put_back = tx.keeps_rule(
      "a call-off changes no listing, except that its giver may put that one packet back",
      rules.only_givers_put_packets_back(before, after),
    )
    proved require kept_put_back
  }

  // These are about how rows agree, so a new release also tests them on the rows that it finds.
  fn invariants(before: State, after: State, edit checks: saved_state.Checks) {
    kept_totals = checks.keeps_rule(
      "a variety's total is the sum of its listings",
      rules.totals_add_up(before, after),
    )
    proved require kept_totals

    checks.guard_rule(
      "a variety that has been listed is in the catalog",
      rules.listed_varieties_exist(before, after),
    )

    checks.guard_rule(
      "a variety's history adds up to its total",
      rules.history_leads_to_totals(before, after),
    )
  }
}

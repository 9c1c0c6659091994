stet 20270105-b000e3838
source sha384:2d3ec6c85c5f43bf43a1dc38c2e4e0f78aeaf82b7251fc62b7c89b23cfed855472e019addddb215df4ca0780ef634f8b
with random

version 5
./amount
  (its check supposed facts of unnamed instances)
  Amount#unmet
  Amount#where
  Amount.can_double
  Amount.is_near_floats
  Amount.is_zero
  Amount.is_zero never panics
  Amount.of_float
  Amount.of_float never panics
  Amount.plus owes ./amount.Amount.plus() owes ./amount.normalized()
  Amount.plus never panics owes ./amount.Amount.plus() owes ./amount.normalized()
  Amount.sum_of owes ./amount.Amount.plus() owes ./amount.normalized()
  Amount.sum_of never panics owes ./amount.Amount.plus() owes ./amount.normalized()
  Amount.times owes ./amount.Amount.times() owes ./amount.normalized()
  Amount.times never panics owes ./amount.Amount.times() owes ./amount.normalized()
  Amount.units
  aligning_rounds_down
  bits_below_one
  compare_scaled
  exact
  exact_keeps_order
  is_mantissa_product
  is_product_less
  is_product_less never panics
  is_rounded_down
  largest_float
  leading_bit
  normalized owes ./amount.normalized()
  product_in_units
  shift_rounds_down
  spare_bits
  zero
./events
  (its check supposed facts of unnamed instances)
  Counts.new
  Counts.new never panics
  Counts.next owes ./events.Counts.next()
  Counts.next never panics owes ./events.Counts.next()
  Counts.of
  Counts.take_back owes ./events.Counts.take_back()
  Counts.take_back never panics owes ./events.Counts.take_back()
  Index.count
  Index.find
  Index.find never panics
  Index.is_of
  Index.new
  Index.new never panics
  find_nth
  rank
  rank_is_found
./luck
  (its check supposed facts of unnamed instances)
  distance_of owes ./amount.Amount.plus() owes ./amount.Amount.times() owes ./amount.normalized()
  distances_given owes ./amount.Amount.plus() owes ./amount.Amount.times() owes ./amount.normalized() owes ./luck.distances_given()
  exponential
  exponential never panics
  fits_int
  fresh_distances owes ./amount.Amount.plus() owes ./amount.Amount.times()
  goes_first
  is_sooner
  nth_exponential
  overtaking_takes_speed
  replay_step owes ./amount.Amount.plus() owes ./amount.Amount.times() owes ./amount.normalized() owes ./luck.distances_given() owes ./luck.replay_step() owes ./luck.winner()
  replay_step never panics owes ./amount.Amount.plus() owes ./amount.Amount.times() owes ./amount.normalized() owes ./luck.distances_given() owes ./luck.replay_step() owes ./luck.winner()
  sooner_is_transitive
  unrecorded_step owes ./amount.Amount.plus() owes ./amount.Amount.times() owes ./luck.unrecorded_step() owes ./luck.winner()
  unrecorded_step never panics owes ./amount.Amount.plus() owes ./amount.Amount.times() owes ./luck.unrecorded_step() owes ./luck.winner()
  winner owes ./luck.winner()
  winners_agree owes ./amount.Amount.plus() owes ./amount.Amount.times()
  wins_race owes ./amount.Amount.plus() owes ./amount.Amount.times()
./named_luck
  (its check supposed facts of unnamed instances)
  NamedOdds.is_valid
  NamedOdds.position
  NamedOdds.weight
  beating_is_transitive
  beats
  distance_of owes ./amount.Amount.plus() owes ./amount.Amount.times() owes ./amount.normalized()
  distances_given owes ./amount.Amount.plus() owes ./amount.Amount.times() owes ./amount.normalized() owes ./named_luck.distances_given()
  exponential_for
  goes_first
  has_improved_by_name
  number_for
  number_for never panics
  positions_by_name
  replay_step owes ./amount.Amount.plus() owes ./amount.Amount.times() owes ./amount.normalized() owes ./named_luck.distances_given() owes ./named_luck.replay_step() owes ./named_luck.winner()
  replay_step never panics owes ./amount.Amount.plus() owes ./amount.Amount.times() owes ./amount.normalized() owes ./named_luck.distances_given() owes ./named_luck.replay_step() owes ./named_luck.winner()
  unrecorded_step owes ./amount.Amount.plus() owes ./amount.Amount.times() owes ./named_luck.unrecorded_step() owes ./named_luck.winner()
  unrecorded_step never panics owes ./amount.Amount.plus() owes ./amount.Amount.times() owes ./named_luck.unrecorded_step() owes ./named_luck.winner()
  winner owes ./named_luck.winner()
  winners_agree owes ./amount.Amount.plus() owes ./amount.Amount.times()
  wins_race owes ./amount.Amount.plus() owes ./amount.Amount.times()
  wins_tie
./names
  (its check supposed facts of unnamed instances)
  NamedReason.name#cells
  NamedReason.text#meets#Shown
  NamedReason.text#meets#Shown never panics
  NamedReason.word_#cells
  Names.fault
  Names.fault never panics
  Names.fit
  Names.own_fault
  Names.reword
  are_distinct
  event_at
  event_at never panics
  event_in
  name_at
  name_at never panics
  name_in
  named_size
  names_of
  names_of never panics
  outcome_at
  outcome_at never panics
  outcome_in
  trimmed
  trimmed never panics
  weights_of
  weights_of never panics
./odds
  (its check supposed facts of unnamed instances)
  Reason.name#cells
  Reason.text#meets#Shown
  Reason.text#meets#Shown never panics
  Reason.word_#cells
  can_roll
  exact_weight
  fault_in_observation
  fault_in_observation never panics
  fault_in_odds
  fault_in_odds never panics
  find_bad_weight
  has_improved
  has_only_weights
  is_possible
  weight_of
  weight_of never panics
./proved
  (its check supposed facts of unnamed instances)
  Roll.name#cells
  Roll.word_#cells
  after_rolling owes ./amount.Amount.plus() owes ./amount.Amount.times() owes ./amount.normalized() owes ./events.Counts.next() owes ./events.Counts.take_back() owes ./luck.distances_given() owes ./luck.replay_step() owes ./luck.unrecorded_step() owes ./luck.winner() owes ./named_luck.distances_given() owes ./named_luck.replay_step() owes ./named_luck.unrecorded_step() owes ./named_luck.winner() owes ./sameluck.Record owes ./sameluck.Replay owes ./sequence.Rewinder
  count_kept
  events_meet_the_same_luck owes ./amount.Amount.plus() owes ./amount.Amount.times() owes ./amount.normalized() owes ./events.Counts.next() owes ./events.Counts.take_back() owes ./luck.distances_given() owes ./luck.replay_step() owes ./luck.unrecorded_step() owes ./luck.winner() owes ./named_luck.distances_given() owes ./named_luck.replay_step() owes ./named_luck.unrecorded_step() owes ./named_luck.winner() owes ./sameluck.Record owes ./sameluck.Replay owes ./sequence.Rewinder
  kept_events
  luck_ignores_the_policy owes ./amount.Amount.plus() owes ./amount.Amount.times() owes ./amount.normalized() owes ./events.Counts.next() owes ./luck.distances_given() owes ./luck.replay_step() owes ./luck.unrecorded_step() owes ./luck.winner() owes ./sameluck.Record owes ./sameluck.Replay owes ./sequence.Rewinder
  no_regret_without_a_change owes ./amount.Amount.plus() owes ./amount.Amount.times() owes ./amount.normalized() owes ./events.Counts.next() owes ./luck.distances_given() owes ./luck.replay_step() owes ./luck.unrecorded_step() owes ./luck.winner() owes ./named_luck.distances_given() owes ./named_luck.replay_step() owes ./named_luck.unrecorded_step() owes ./named_luck.winner() owes ./sameluck.Record owes ./sameluck.Record.count_meetings() owes ./sameluck.Replay owes ./sameluck.count_departures() owes ./sequence.Rewinder
  no_second_chance owes ./amount.Amount.plus() owes ./amount.Amount.times() owes ./amount.normalized() owes ./events.Counts.next() owes ./events.Counts.take_back() owes ./luck.distances_given() owes ./luck.replay_step() owes ./luck.unrecorded_step() owes ./luck.winner() owes ./named_luck.distances_given() owes ./named_luck.replay_step() owes ./named_luck.unrecorded_step() owes ./named_luck.winner() owes ./sameluck.Record owes ./sameluck.Replay owes ./sequence.Rewinder
  order_of_options_is_ignored owes ./amount.Amount.plus() owes ./amount.Amount.times() owes ./amount.normalized() owes ./events.Counts.next() owes ./events.Counts.take_back() owes ./luck.distances_given() owes ./luck.replay_step() owes ./luck.unrecorded_step() owes ./luck.winner() owes ./named_luck.distances_given() owes ./named_luck.replay_step() owes ./named_luck.unrecorded_step() owes ./named_luck.winner() owes ./proved.order_of_options_is_ignored() owes ./sameluck.Record owes ./sameluck.Replay owes ./sequence.Rewinder
  policies_meet_the_same_luck owes ./amount.Amount.plus() owes ./amount.Amount.times() owes ./amount.normalized() owes ./events.Counts.next() owes ./events.Counts.take_back() owes ./luck.distances_given() owes ./luck.replay_step() owes ./luck.unrecorded_step() owes ./luck.winner() owes ./named_luck.distances_given() owes ./named_luck.replay_step() owes ./named_luck.unrecorded_step() owes ./named_luck.winner() owes ./sameluck.Record owes ./sameluck.Replay owes ./sequence.Rewinder
  replay_unchanged owes ./amount.Amount.plus() owes ./amount.Amount.times() owes ./amount.normalized() owes ./events.Counts.next() owes ./luck.distances_given() owes ./luck.replay_step() owes ./luck.unrecorded_step() owes ./luck.winner() owes ./named_luck.distances_given() owes ./named_luck.replay_step() owes ./named_luck.unrecorded_step() owes ./named_luck.winner() owes ./proved.replay_unchanged() owes ./sameluck.Record owes ./sameluck.Replay owes ./sequence.Rewinder
  success_survives_better_odds owes ./amount.Amount.plus() owes ./amount.Amount.times() owes ./amount.normalized() owes ./events.Counts.next() owes ./luck.distances_given() owes ./luck.replay_step() owes ./luck.unrecorded_step() owes ./luck.winner() owes ./sameluck.Record owes ./sameluck.Replay owes ./sequence.Rewinder
  under_any_policy owes ./events.Counts.next() owes ./sameluck.Record owes ./sameluck.Record.count_meetings() owes ./sameluck.Replay owes ./sameluck.count_departures() owes ./sequence.Rewinder
  under_any_table owes ./amount.Amount.plus() owes ./amount.Amount.times() owes ./amount.normalized() owes ./events.Counts.next() owes ./luck.distances_given() owes ./luck.replay_step() owes ./luck.unrecorded_step() owes ./luck.winner() owes ./named_luck.distances_given() owes ./named_luck.replay_step() owes ./named_luck.unrecorded_step() owes ./named_luck.winner() owes ./sameluck.Record owes ./sameluck.Record.count_meetings() owes ./sameluck.Replay owes ./sameluck.count_departures() owes ./sequence.Rewinder
  what_if_reports_each_call owes ./events.Counts.next() owes ./sameluck.Record owes ./sameluck.Record.count_meetings() owes ./sameluck.Replay owes ./sameluck.count_departures() owes ./sequence.Rewinder
./sameluck
  (its check supposed facts of unnamed instances)
  Draws#check
  Draws#unmet
  Draws#where
  Draws.of
  Fate.all
  Fate.name#cells
  Fate.word_#cells
  History.event
  History.names#default
  History.outcome_name
  Record.count_meetings owes ./events.Counts.next() owes ./sameluck.Record owes ./sameluck.Record.count_meetings()
  Record.count_steps owes ./events.Counts.next() owes ./sameluck.Record owes ./sameluck.Record.count_meetings()
  Record.departure_of owes ./sameluck.Record
  Record.has_at
  Record.names_at
  Record.new owes ./sameluck.Record
  Record.new never panics owes ./sameluck.Record
  Record.outcomes owes ./sameluck.Record
  Record.outcomes never panics owes ./sameluck.Record
  Record.replay owes ./sameluck.Record owes ./sameluck.Replay owes ./sequence.Rewinder
  Record.replay never panics owes ./sameluck.Record owes ./sameluck.Replay owes ./sequence.Rewinder
  Record.replay.seed#default
  Record.unknown_events owes ./sameluck.Record
  Record.what_if owes ./amount.Amount.plus() owes ./amount.Amount.times() owes ./events.Counts.next() owes ./luck.distances_given() owes ./luck.replay_step() owes ./luck.unrecorded_step() owes ./named_luck.distances_given() owes ./named_luck.replay_step() owes ./named_luck.unrecorded_step() owes ./sameluck.Record owes ./sameluck.Record.count_meetings() owes ./sameluck.Replay owes ./sameluck.count_departures() owes ./sequence.Rewinder
  Record.what_if.draws#default
  Record.what_if.seed#default
  Record.what_if_odds owes ./amount.Amount.plus() owes ./amount.Amount.times() owes ./amount.normalized() owes ./events.Counts.next() owes ./luck.distances_given() owes ./luck.replay_step() owes ./luck.unrecorded_step() owes ./luck.winner() owes ./named_luck.distances_given() owes ./named_luck.replay_step() owes ./named_luck.unrecorded_step() owes ./named_luck.winner() owes ./sameluck.Record owes ./sameluck.Record.count_meetings() owes ./sameluck.Replay owes ./sameluck.count_departures() owes ./sequence.Rewinder owes room for claim 3098654985190909750
  Record.what_if_odds.draws#default
  Record.what_if_odds.seed#default
  Refusal.text#meets#Shown
  Refusal.text#meets#Shown never panics
  Replay.departure owes ./sameluck.Record owes ./sameluck.Replay owes ./sequence.Rewinder
  Replay.departure never panics owes ./sameluck.Record owes ./sameluck.Replay owes ./sequence.Rewinder
  Replay.event owes ./sameluck.Record owes ./sameluck.Replay owes ./sequence.Rewinder
  Replay.event never panics owes ./sameluck.Record owes ./sameluck.Replay owes ./sequence.Rewinder
  Replay.follows owes ./sameluck.Record owes ./sameluck.Replay owes ./sequence.Rewinder
  Replay.has_luck owes ./sameluck.Record owes ./sameluck.Replay owes ./sequence.Rewinder
  Replay.into_history
  Replay.outcome_name owes ./sameluck.Record owes ./sameluck.Replay owes ./sequence.Rewinder
  Replay.outcome_name never panics owes ./sameluck.Record owes ./sameluck.Replay owes ./sequence.Rewinder
  Replay.roll owes ./amount.Amount.plus() owes ./amount.Amount.times() owes ./amount.normalized() owes ./events.Counts.next() owes ./luck.distances_given() owes ./luck.replay_step() owes ./luck.unrecorded_step() owes ./luck.winner() owes ./sameluck.Record owes ./sameluck.Replay owes ./sequence.Rewinder
  Replay.roll never panics owes ./amount.Amount.plus() owes ./amount.Amount.times() owes ./amount.normalized() owes ./events.Counts.next() owes ./luck.distances_given() owes ./luck.replay_step() owes ./luck.unrecorded_step() owes ./luck.winner() owes ./sameluck.Record owes ./sameluck.Replay owes ./sequence.Rewinder
  Replay.roll_all owes ./amount.Amount.plus() owes ./amount.Amount.times() owes ./amount.normalized() owes ./events.Counts.next() owes ./luck.distances_given() owes ./luck.replay_step() owes ./luck.unrecorded_step() owes ./luck.winner() owes ./named_luck.distances_given() owes ./named_luck.replay_step() owes ./named_luck.unrecorded_step() owes ./named_luck.winner() owes ./sameluck.Record owes ./sameluck.Replay owes ./sequence.Rewinder
  Replay.roll_count owes ./sameluck.Record owes ./sameluck.Replay owes ./sequence.Rewinder
  Replay.roll_listed owes ./amount.Amount.plus() owes ./amount.Amount.times() owes ./amount.normalized() owes ./events.Counts.next() owes ./named_luck.distances_given() owes ./named_luck.replay_step() owes ./named_luck.unrecorded_step() owes ./named_luck.winner() owes ./sameluck.Record owes ./sameluck.Replay owes ./sequence.Rewinder
  Replay.roll_named owes ./amount.Amount.plus() owes ./amount.Amount.times() owes ./amount.normalized() owes ./events.Counts.next() owes ./named_luck.distances_given() owes ./named_luck.replay_step() owes ./named_luck.unrecorded_step() owes ./named_luck.winner() owes ./sameluck.Record owes ./sameluck.Replay owes ./sequence.Rewinder
  Replay.roll_named never panics owes ./amount.Amount.plus() owes ./amount.Amount.times() owes ./amount.normalized() owes ./events.Counts.next() owes ./named_luck.distances_given() owes ./named_luck.replay_step() owes ./named_luck.unrecorded_step() owes ./named_luck.winner() owes ./sameluck.Record owes ./sameluck.Replay owes ./sequence.Rewinder
  Replay.take_back owes ./events.Counts.take_back() owes ./sameluck.Record owes ./sameluck.Replay owes ./sequence.Rewinder
  Replay.take_back never panics owes ./events.Counts.take_back() owes ./sameluck.Record owes ./sameluck.Replay owes ./sequence.Rewinder
  Report.change_rate
  Step.allows
  Step.allows_by_name
  Step.could_happen
  Step.event
  Step.event never panics
  Step.fault
  Step.has_names_for
  Step.named
  Step.named never panics
  Step.names#default
  Step.option_name
  Step.option_name never panics
  Step.outcome_name
  Step.outcome_name never panics
  Step.with_names
  Step.with_names never panics
  StepCounts.adds_to
  all_unknown_in
  can_replay
  can_replay_row
  count_departures owes ./sameluck.count_departures()
  counts_departures
  counts_steps
  fate
  fated_names_agree owes ./amount.Amount.plus() owes ./amount.Amount.times()
  fated_outcomes_agree owes ./amount.Amount.plus() owes ./amount.Amount.times()
  fault_in_roll
  first_appearances
  has_true_departures
  is_first_departure
  is_shared_start
  lists_unknown
  meeting
  meeting_is_mutual
  names_keep_positions
  nth_step
  obeys_odds
  one_more_appearance
  one_more_roll
  repeats_step
  roll_events
  row_event
  row_meets_its_step
  rows_before
  rows_count_steps
  seed_for
  step_events
  unknown_in
./sequence
  (its check supposed facts of unnamed instances)
  Rewinder.after owes ./sequence.Rewinder
  Rewinder.after never panics owes ./sequence.Rewinder
  Rewinder.new owes ./sequence.Rewinder
  Rewinder.new never panics owes ./sequence.Rewinder
  advanced
  first_number
  first_number never panics
  nth_number
  step
  stream
  stream never panics

// Compacts the operations between two protected positions without keys, a small step at a time.
// With keys, a Stretch only holds them before and after their turn as a KeyedStretch.
//
// Each operation in turn searches for an earlier one to merge with. A merge may clear the way
// between two that were already tried, so the operations after it search again a little later.
import ./meaning {
  Declares, Ledger, Meeting, after_meeting, ascending, can_merge, can_trade, is_allowed, is_settled,
  untouched,
}
import ./proofs/recording
import ./rules { Merged, Reach, Rules }
import ./stretch_contents {
  Contents, Entry, joined, merge_keeps_accounts, spans, split_off_ahead, split_off_entries,
  split_off_groups,
}

part proofs/stretch

// The entries are those behind and then those ahead. Merges happen at the end of `behind`, so
// that they don't shift the rest of a long log.
pub type Stretch<Op: Owned> {
  // The position in the original log where this stretch ends.
  pub readonly end: Size,
  behind: List<Entry<Op>>,
  ahead: Deque<Entry<Op>>,
  // Each item lists originals that together came to nothing.
  pub readonly canceled: List<List<Int>> = [],
  // How many at the front of `ahead` were overtaken in a merge, and don't search until the recheck.
  overtaken: Size = 0,
  search: Search? = none,
  // The first index that a merge has changed since the last recheck.
  unsettled_from: Size? = none,
  // How many more searches may be spent on rechecks that come straight after a merge.
  allowance: Int = 0,
}

// The last operation of `behind`, called the later one, is being tried with the one at `earlier`.
// The later one can move back to `point`, and the earlier one can pass those in `from..to`, so they
// can meet when that range fills the way from `earlier` to `point`. Nothing moves until then.
data Search { earlier: Size, from: Size, to: Size, point: Size }

fn Search.is_way_clear(self) -> Bool { @from == @earlier + 1 and @to == @point }

// The range grows at each end in turn, since a merge may have shifted the blocker either way.
fn Search.next_to_pass(self) -> Size {
  require @earlier < @from <= @to <= @point, not @is_way_clear()

  is_forward = @from == @earlier + 1 or (@to < @point and (@to - @from) % 2 == 0)
  if is_forward { @to } else { @from - 1 }
}

// The same search once the first `count` entries are gone. It's over if it had got to those.
fn Search.without_first(self, count: Size) -> Search? {
  require @earlier < @from <= @to <= @point

  if @earlier < count { return none }
  Search { earlier: @earlier - count, from: @from - count, to: @to - count, point: @point - count }
}

pub fn Stretch.new(
  take entries: List<Entry<Op>>,
  end: Size,
  take canceled: List<List<Int>> = [],
) -> Stretch<Op> {
  claim identical(result.entries(), entries), result.end == end, result.is_fresh()
  claim result.canceled == canceled, result.is_unstarted()

  Stretch { end, behind: [], ahead: Deque.of(entries), canceled }
}

pub fn Stretch.is_done(self) -> Bool {
  @search is none and @ahead.is_empty() and @unsettled_from is none
}

// Calls each rule at most once. The entries that it moves are a few times `reach` at most.
pub fn Stretch.step(edit self, rules: Rules<Op>, reach: Reach) {
  require @is_in_range()
  claim @end == old @end
  claim if (old self).is_sound(rules) {
    @is_sound(rules) and (old self).ledger().becomes(rules, @ledger())
  }

  claim if (old self).is_thorough(rules, reach) { @is_thorough(rules, reach) }
  claim @contents().keeps_accounts((old self).contents())

  claim if (old self).is_done() {
    @is_done()
  } else {
    @work_left().is_less_than((old self).work_left())
  }

  proof recording.by_nothing(rules, @ledger())
  spec before = @entries()
  if @search is some(search) {
    @try_pair(search, rules, reach)
  } else if @unsettled_from is some(from) and @is_time_to_recheck(from, reach) {
    @recheck(from)
    prove identical(@entries(), before)
  } else if @ahead.pop_front() is some(next) {
    @behind.push(next)
    if @overtaken > 0 { @overtaken -= 1 } else { @start_search() }
    prove identical(@entries(), before)
  }
}

// Returns the entries as they stand, and the groups of originals that were canceled.
pub fn Stretch.into_parts(take self) -> (List<Entry<Op>>, List<List<Int>>) {
  claim identical(result.0, @entries()), result.1 == @canceled

  var entries = take @behind
  entries.append((take @ahead).into_list())
  (entries, take @canceled)
}

// Whether a merge has pooled originals from both sides of the position.
pub fn Stretch.has_crossed(self, position: Int) -> Bool {
  claim result == @contents().crosses(position)

  @behind.any(entry => spans(entry.originals, position))
    or @ahead.any(entry => spans(entry.originals, position))
    or @canceled.any(group => spans(group, position))
}

// Ends this stretch at a position that no merge has crossed, and returns the rest. Neither loses
// what its searches have found out.
pub fn Stretch.split_off(edit self, position: Size) -> Stretch<Op> {
  require @is_in_range()
  claim @end == position, result.end == old @end
  claim (old self).contents().is_split_into(@contents(), result.contents(), position)
  claim (old self).shares_progress_with(self, result)

  end = replace(edit @end, position)
  canceled = split_off_groups(edit @canceled, position)
  behind = split_off_entries(edit @behind, position)
  if behind.is_empty() {
    entries = split_off_ahead(edit @ahead, position)
    @overtaken = min(@overtaken, @ahead.size)
    return Stretch.new(entries, end, canceled)
  }

  count = @behind.size
  unsettled_from = @unsettled_from
  @unsettled_from = unsettled_from.map(from => min(from, count))
  Stretch {
    end,
    behind,
    ahead: replace(edit @ahead, Deque()),
    canceled,
    overtaken: replace(edit @overtaken, 0),
    search: if @search.take() is some(search) { search.without_first(count) } else { none },
    unsettled_from: unsettled_from.map(from => max(from - count, 0)),
    allowance: @allowance,
  }
}

// This is asked for by a plain `require`. A `proved require` would have every program that imports
// the package repeat all of its proofs, for that program's own operations and rules.
pub fn Stretch.is_in_range(self) -> Bool {
  if @overtaken > @ahead.size { return false }
  if @unsettled_from is some(from) and from > @behind.size { return false }
  Search { earlier, from, to, point } = @search else return true
  earlier < from <= to <= point < @behind.size
}

// A recheck after every merge would be slow where most operations merge. But waiting costs a whole
// pass for each link in a chain of merges that clear the way. So each recheck that was waited for
// allows as many searches again, for those that needn't wait.
fn Stretch.is_time_to_recheck(self, from: Size, reach: Reach) -> Bool {
  @searches_to_recheck(from) <= @allowance
    or @ahead.is_empty()
    or (@behind.size - from) / 4 >= reach
}

fn Stretch.searches_to_recheck(self, from: Size) -> Int { @behind.size - from + @overtaken }

fn Stretch.recheck(edit self, from: Size) {
  require from <= @behind.size

  searches = @searches_to_recheck(from)
  @allowance = if searches <= @allowance { @allowance - searches } else { searches }
  @rewind_to(from)
  @overtaken = 0
  @unsettled_from = none
}

fn Stretch.rewind_to(edit self, size: Size) {
  require size <= @behind.size
  claim identical(self, Stretch { ..old self, behind: @behind, ahead: @ahead })
  claim identical(@behind, (old @behind)[..size])
  claim identical(@ahead.items(), (old @behind)[size..] + old @ahead.items())

  while @behind.size > size { @ahead.push_front(@behind.remove(@behind.size - 1)) }
}

fn Stretch.start_search(edit self) {
  later = @behind.size - 1
  @search = if later > 0 {
    Search { earlier: later - 1, from: later, to: later, point: later }
  } else {
    none
  }
}

fn Stretch.try_pair(edit self, search: Search, rules: Rules<Op>, reach: Reach) {
  require @search == search, @is_in_range()
  claim @end == old @end
  claim if (old self).is_sound(rules) {
    @is_sound(rules) and (old self).ledger().becomes(rules, @ledger())
  }

  claim if (old self).is_thorough(rules, reach) { @is_thorough(rules, reach) }
  claim @contents().keeps_accounts((old self).contents())
  claim @work_left().is_less_than((old self).work_left())

  Search { earlier, from, to, point } = search
  proof recording.by_nothing(rules, @ledger())

  // Most pairs don't merge, so that's asked before any way is cleared. It's asked again when they
  // meet, which saves keeping the answer between steps.
  if from == to or search.is_way_clear() {
    merged = rules.merge(@behind[earlier].op, @behind[@behind.size - 1].op)
      else return @pass_over(search, rules, reach)

    if search.is_way_clear() {
      spec before = @ledger()
      spec meeting = Meeting { earlier, point, later: @behind.size - 1 }
      proof if @is_sound(rules) { recording.by_meeting(rules, before, meeting) }
      @meet(earlier, point, merged)
      prove identical(@ops(), after_meeting(rules, before.log, meeting))
      prove identical(@ops()[..earlier], before.log[..earlier])
      prove identical(@ledger(), before.after(rules, meeting))
      return
    }
  }

  next = search.next_to_pass()
  if rules.ask_commutes(@behind[earlier].op, @behind[next].op) {
    @search = Search { earlier, from: min(from, next), to: max(to, next + 1), point }
  } else {
    @behind[earlier].gap_to_blocker = next - earlier - 1
    @pass_over(search, rules, reach)
  }
}

// Gives up on this pair, and turns to the operation before it. The search goes on even when the
// later one is blocked, since an earlier one may be able to come forward to it.
fn Stretch.pass_over(edit self, search: Search, rules: Rules<Op>, reach: Reach) {
  require @search == search, @is_in_range()
  claim identical(self, Stretch { ..old self, search: @search })
  claim if (old self).is_sound(rules) { @is_sound(rules) }
  claim if (old self).is_thorough(rules, reach) and is_hopeless(rules, @behind, search) {
    @is_thorough(rules, reach)
  }

  claim if @search is some(next) { next.earlier < search.earlier }

  Search { earlier, point, .. } = search
  later = @behind.size - 1
  if earlier == 0 or later - earlier >= reach {
    @search = none
    return
  }

  can_pass = point == earlier + 1 and rules.ask_commutes(@behind[earlier].op, @behind[later].op)
  next_point = if can_pass { earlier } else { point }

  // What blocked an operation before is likely to again. If each search walked it all the way
  // there, they'd take cubic time.
  start = min(earlier + @behind[earlier - 1].gap_to_blocker, next_point)
  @search = Search { earlier: earlier - 1, from: start, to: start, point: next_point }
}

// Replaces the pair by what they become, at the point where they meet. That then searches in turn.
fn Stretch.meet(edit self, earlier: Size, point: Size, take merged: Merged<Op>) {
  spec ops = (old self).ops()
  spec groups = (old self).groups()
  spec last = old @behind.size - 1
  spec pooled = ascending(groups[earlier] + groups[last])

  require earlier < point < @behind.size, @overtaken <= @ahead.size
  claim @end == old @end, @is_fresh()
  claim @unsettled_from == min(old @unsettled_from else earlier, earlier)
  claim @contents().keeps_accounts((old self).contents())
  claim identical(
    @ops(),
    ops[..earlier]
      + ops[earlier + 1..point]
      + (if merged is :one(op) { [op] } else { [] })
      + ops[point..last]
      + ops[last + 1..],
  )

  claim @groups()
    == groups[..earlier]
      + groups[earlier + 1..point]
      + (if merged is :one(_) { [pooled] } else { [] })
      + groups[point..last]
      + groups[last + 1..]

  claim @ledger().canceled
    == (old self).ledger().canceled + if merged is :nothing { [pooled] } else { [] }

  later = @behind.remove(@behind.size - 1)
  passed = @behind.size - point
  @rewind_to(point)
  @overtaken += passed
  originals = joined(@behind.remove(earlier).originals, later.originals)
  spec both = originals
  @unsettled_from = min(@unsettled_from else earlier, earlier)
  match take merged {
    :nothing => {
      @canceled.push(originals)
      @search = none
    }
    :one(op) => {
      @behind.push(Entry { op, originals })
      @start_search()
    }
  }

  spec before = (old self).entries()
  spec middle = @behind[point - 1..]
  prove identical(
    @entries(),
    before[..earlier]
      + before[earlier + 1..point]
      + middle
      + before[point..last]
      + before[last + 1..],
  )

  proof merge_keeps_accounts(
    (old self).contents(),
    @contents(),
    Meeting { earlier, point, later: last },
    middle,
    both,
  )
}

// The claims above are written in terms of these definitions, which are never compiled.

pub spec fn Stretch.entries(self) -> [Entry<Op>] { @behind + @ahead.items() }

pub spec fn Stretch.ops(self) -> [Op] { @entries().map(entry => entry.op) }

pub spec fn Stretch.groups(self) -> [List<Int>] {
  @entries().map(entry => ascending(entry.originals))
}

pub spec fn Stretch.contents(self) -> Contents<Op> {
  Contents { entries: @entries(), canceled: @canceled }
}

// The log and the record that this stretch would give if the work stopped here.
pub spec fn Stretch.ledger(self) -> Ledger<Op> { @contents().ledger() }

// Whether what the fields say about the entries is so.
pub spec fn Stretch.is_sound(self, rules: Rules<Op>) -> Bool {
  later = @behind.size - 1
  @overtaken <= @ahead.size
    and (if @unsettled_from is some(from) { from <= @behind.size })
    and if @search is some(Search { earlier, from, to, point }) {
      earlier < from <= to <= point <= later
        and (every i in from..to { can_trade(rules, @behind[earlier].op, @behind[i].op) })
        and (every i in point..later { can_trade(rules, @behind[i].op, @behind[later].op) })
    }
}

// Sound for any rules, since no search has found anything out yet.
pub spec fn Stretch.is_fresh(self) -> Bool {
  @overtaken <= @ahead.size
    and (if @unsettled_from is some(from) { from <= @behind.size })
    and if @search is some(Search { earlier, from, to, point }) {
      earlier + 1 == from == to == point == @behind.size - 1
    }
}

// Whether this is what the rules can make of the original log from `start` to the stretch's end.
pub spec fn Stretch.is_made_from(
  self,
  original: [Op],
  start: Int,
  rules: any Declares<Op>,
) -> Bool {
  0 <= start < @end <= original.size and untouched(original, start, @end).becomes(rules, @ledger())
}

pub spec fn Stretch.stands_for(self, original: [Op], start: Int, rules: Rules<Op>) -> Bool {
  @is_sound(rules) and @is_made_from(original, start, rules)
}

pub spec fn Stretch.is_untouched(self, original: [Op], start: Int) -> Bool {
  @accounts_for(original, start)
    and 0 <= start < @end <= original.size
    and @is_unstarted()
    and identical(@ledger(), untouched(original, start, @end))
}

pub spec fn Stretch.accounts_for(self, original: [Op], start: Int) -> Bool {
  @contents().accounts_for(original, start, @end)
}

// Whether the two parts of this stretch have got just as far as it had.
pub spec fn Stretch.shares_progress_with(self, left: Stretch<Op>, right: Stretch<Op>) -> Bool {
  count = left.behind.size
  identical(@entries(), left.entries() + right.entries())
    and identical(@behind, left.behind + right.behind)
    and left.unsettled_from == @unsettled_from.map(from => min(from, count))
    and if right.behind.is_empty() {
      left.search == @search
        and left.overtaken == min(@overtaken, left.ahead.size)
        and right.is_unstarted()
    } else {
      left.search is none
        and left.ahead.is_empty()
        and left.overtaken == 0
        and right.overtaken == @overtaken
        and (if @unsettled_from is some(from) {
          right.unsettled_from == max(from - count, 0)
        } else {
          right.unsettled_from is none
        })
        and if @search is some(search) and search.earlier >= count {
          right.search is some(moved)
            and moved.earlier == search.earlier - count
            and moved.from == search.from - count
            and moved.to == search.to - count
            and moved.point == search.point - count
        } else {
          right.search is none
        }
    }
}

pub spec fn Stretch.is_unstarted(self) -> Bool {
  @behind.is_empty() and @overtaken == 0 and @search is none and @unsettled_from is none
}

// Whether no pair that the searches have left behind for good could still merge.
pub spec fn Stretch.is_thorough(self, rules: Rules<Op>, reach: Int) -> Bool {
  if @unsettled_from is some(from) { return is_settled(rules, @ops(), reach, from) }
  if @overtaken > 0 { return false }
  Search { earlier, point, .. } = @search else return is_settled(rules, @ops(), reach, @behind.size)
  later = @behind.size - 1
  earlier < point <= later
    and is_settled(rules, @ops(), reach, later)
    and (point == earlier + 1 or not can_trade(rules, @behind[point - 1].op, @behind[later].op))
    and every meeting: Meeting {
      if meeting.later == later and meeting.earlier > earlier {
        not is_allowed(rules, @ops(), meeting)
      }
    }
}

// Whether the pair doesn't merge, or the earlier one is blocked before it gets to the point.
spec fn is_hopeless<Op: Owned>(rules: Rules<Op>, behind: [Entry<Op>], search: Search) -> Bool {
  Search { earlier, point, .. } = search
  earlier < point < behind.size
    and (not can_merge(rules, behind[earlier].op, behind[behind.size - 1].op)
      or any i in earlier + 1..point { not can_trade(rules, behind[earlier].op, behind[i].op) })
}

// Each step lowers one of these and leaves those before it alone, so the steps come to an end.
pub spec data Work { entries: Int, rechecks: Int, searches: Int, pairs: Int, trades: Int }

pub spec fn Stretch.work_left(self) -> Work {
  Work {
    entries: @behind.size + @ahead.size,
    rechecks: if @unsettled_from is none { 0 } else { 1 },
    searches: @ahead.size,
    pairs: if @search is some(search) { search.earlier + 1 } else { 0 },
    trades: if @search is some(search) {
      max(search.point - search.earlier - (search.to - search.from), 0)
    } else {
      0
    },
  }
}

pub spec fn Work.is_less_than(self, other: Work) -> Bool {
  if @entries != other.entries { return @entries < other.entries }
  if @rechecks != other.rechecks { return @rechecks < other.rechecks }
  if @searches != other.searches { return @searches < other.searches }
  if @pairs != other.pairs { return @pairs < other.pairs }
  @trades < other.trades
}

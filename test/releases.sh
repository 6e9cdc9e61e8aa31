#!/bin/sh
# Releases programs that use the package and have no claims of their own. A release may prove claims
# that `stet run` and `stet prove` don't, so importers.sh can't stand in for this.
set -e
. test/support/importer.sh

cat > src/main.stet <<'END'
import you/compaction {
  Compacted, Compactor, KeyedCompactor, Keys, Rules, compact, compact_with_keys,
}

data Line { number: Int }

fn no<Op>(_earlier: Op, _later: Op) -> Bool { false }
fn join_texts(earlier: Text, later: Text) -> Text? { earlier + later }
fn join_bytes(earlier: List<u8>, later: List<u8>) -> List<u8>? { earlier + later }
fn join_lines(earlier: List<Line>, later: List<Line>) -> List<Line>? { earlier + later }
fn keys(_op: Text) -> Keys<Text> { :only(["k"]) }

fn absorb(earlier: (Text, Int), later: (Text, Int)) -> (Text, Int)? {
  if earlier.0 == later.0 { later } else { none }
}

fn show(compacted: Compacted<Text>) { Console.print("{compacted.log} {compacted.replaces}") }

fn main() {
  texts: List<Text> = ["a", "b", "c"]
  rules = Rules<Text> { cancels: no, combine: join_texts, commutes: no }
  show(compact(texts, [2], rules))
  show(compact_with_keys(texts, [2], rules, keys))

  var plain = Compactor.new(texts, [], rules), keyed = KeyedCompactor.new(texts, [], rules, keys)
  plain.protect(2)
  keyed.protect(2)
  while not plain.is_done() { plain.advance(1) }
  while not keyed.is_done() { keyed.advance(1) }
  show(plain.into_result())
  show(keyed.into_result())

  bytes: List<List<u8>> = [[1], [2, 3], [4]]
  Console.print("{compact(bytes, [], Rules { cancels: no, combine: join_bytes, commutes: no }).log}")

  lines: List<List<Line>> = [[Line { number: 1 }], [Line { number: 2 }]]
  joined = compact(lines, [], Rules { cancels: no, combine: join_lines, commutes: no })
  Console.print("{joined.log.map(op => op.map(line => line.number))}")

  pairs: List<(Text, Int)> = [("a", 1), ("a", 2), ("b", 3)]
  absorbed = compact(pairs, [], Rules { cancels: no, combine: absorb, commutes: no })
  Console.print("{absorbed.log} {absorbed.replaces}")
}
END
stet release
out/main > printed
diff - printed <<'END'
["ab", "c"] [[0, 1], [2]]
["ab", "c"] [[0, 1], [2]]
["ab", "c"] [[0, 1], [2]]
["ab", "c"] [[0, 1], [2]]
[[1, 2, 3, 4]]
[[1, 2]]
[("a", 2), ("b", 3)] [[0, 1], [2]]
END

# The same goes for every way of building a type, as an operation and as a key.
cat > src/main.stet <<'END'
import you/compaction { Compactor, KeyedCompactor, Keys, Rules, compact, compact_with_keys }

data Nothing {}
data Cell { sheet: Text, path: List<Int> }
type Tree = leaf(F64) | node(List<Tree>)
unique type Ticket { holder: Text }

fn no<Op>(_earlier: Op, _later: Op) -> Bool { false }
fn remake<Op: Owned>(make: fn() -> Op, _earlier: Op, _later: Op) -> Op? { some(make()) }
fn touch<Op, K: Key + Copy + Owned>(key: fn() -> K, _op: Op) -> Keys<K> { :only([key()]) }

fn merges<Op: Owned, K: Key + Copy + Owned>(take make: fn() -> Op, take key: fn() -> K) -> Bool {
  rules = Rules<Op> { cancels: no, combine: remake(make, _, _), commutes: no }
  keys: fn(Op) -> Keys<K> = touch(key, _)
  var plain = Compactor.new(List.filled_by(3, _ => make()), [], rules)
  var keyed = KeyedCompactor.new(List.filled_by(3, _ => make()), [], rules, keys)
  plain.protect(2)
  keyed.protect(2)
  plain.advance(100)
  keyed.advance(100)
  [
    compact(List.filled_by(3, _ => make()), [2], rules).replaces,
    compact_with_keys(List.filled_by(3, _ => make()), [2], rules, keys).replaces,
    plain.into_result().replaces,
    keyed.into_result().replaces,
  ].all(replaces => replaces == [[0, 1], [2]])
}

fn flag() -> Bool { true }
fn nothing() -> Nothing { Nothing {} }
fn text() -> Text { "a" }
fn maybe() -> Text? { "a" }
fn nested() -> List<List<Text>> { [["a"]] }
fn tuple() -> (Int, List<u8>, Text) { (1, [2], "c") }
fn array() -> [Text; 2] { ["a", "b"] }
fn cell() -> Cell { Cell { sheet: "a", path: [1] } }
fn table_of() -> Map<Text, Set<Int>> { Map() }
fn boxed() -> Box<Frozen<Text>> { Box.of(Frozen.of(text())) }
fn tree() -> Tree { :node([:leaf(1.0)]) }
fn ticket() -> Ticket { Ticket { holder: "a" } }

fn main() -> u8 {
  all_merge = merges(nothing, flag)
    and merges(maybe, nested)
    and merges(nested, tuple)
    and merges(tuple, array)
    and merges(array, maybe)
    and merges(table_of, cell)
    and merges(boxed, text)
    and merges(tree, text)
    and merges(ticket, cell)
  if all_merge { 0 } else { 1 }
}
END
stet release
out/main

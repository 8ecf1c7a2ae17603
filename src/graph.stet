// Which words lead to which, and where that goes in a circle.
import ../share/usage { Usage }

// Each defined word, with the words that its definition uses. Looking up stops at any other word.
pub type Graph = Map<Text, List<Text>>

// Returns the graph of all that `starts` lead to. `uses_of` gives none for a word with no
// definition.
pub fn reachable(starts: [Text], uses_of: fn(Str) -> List<Text>?) -> Graph {
  var graph = Graph(), waiting: List<Text> = copy starts
  while waiting.pop() is some(word) {
    if graph.has(word) { continue }
    uses = uses_of(word) else continue
    waiting.extend(uses)
    graph[word] = uses
  }

  graph
}

// The most entries that a reader may have to look up one after another, counting the first.
pub type Depth = Int where it >= 1

// Returns the depth of each defined word, but leaves out those that lead into a circle.
pub fn depths(graph: Graph) -> Map<Text, Depth> {
  // A word is deeper than each defined word that it uses, so it can't lead into a circle.
  claim descends(graph, result)

  // A word that's left out uses another that is, so looking it up never ends.
  claim every word, uses in graph { result.has(word) or is_blocked(graph, result, uses) }

  var found = Map<Text, Depth>()
  loop {
    invariant descends(graph, found)

    var is_finished = true
    for word, uses in graph {
      invariant descends(graph, found)
      invariant if is_finished {
        every other, its_uses in graph {
          _rest.has(other) or found.has(other) or is_blocked(graph, found, its_uses)
        }
      }

      if found.has(word) or uses.any(used => graph.has(used) and not found.has(used)) { continue }
      found[word] = depth_above(uses.map(used => Int(found.get(used) else 0)))
      is_finished = false
    }

    if is_finished { return found }
  }
}

spec fn descends(graph: Graph, found: Map<Text, Depth>) -> Bool {
  every word, depth in found {
    graph.get(word) is some(uses) and every used in uses {
      not graph.has(used) or (found.get(used) is some(lower) and lower < depth)
    }
  }
}

// Whether one of `uses` is defined, but hasn't been given a depth.
spec fn is_blocked(graph: Graph, found: Map<Text, Depth>, uses: [Text]) -> Bool {
  any used in uses { graph.has(used) and not found.has(used) }
}

// The depth of a definition whose words have these depths, where a basic word's is 0.
pub fn depth_above(lower: [Int]) -> Depth {
  claim every depth in lower { depth < result }

  max(lower.max() else 0, 0) + 1
}

// Whether looking up `starts` leads to `goal`. `depths` are the graph's, and have to include the
// goal's, and that of each start that's defined.
pub fn reaches(graph: Graph, depths: Map<Text, Depth>, starts: [Text], goal: Str) -> Bool {
  goal_depth = depths[goal]
  var visited = Set<Str>(), waiting = starts.map(word => word[..])
  while waiting.pop() is some(word) {
    if word == goal { return true }

    // Looking up only goes downward, so a word that isn't deeper than the goal can't lead there.
    if Int(depths.get(word) else 0) <= goal_depth or visited.has(word) { continue }
    visited.add(word)
    for used in graph[word] { waiting.push(used) }
  }

  false
}

// A chain of words, each used in the definition of the one before. It stops at the first word that
// comes up for a second time, as in glad, happy, pleased, happy.
pub data Circle { words: List<Text> }

// Spells out one circle for each word of `start`'s definition that leads into any. That's the
// shortest way back to `start`, if there is one.
pub fn circles(graph: Graph, start: Str) -> List<Circle> {
  uses = graph.get(start) else return []
  onward = steps_into_circles(graph, start)
  var found = List<Circle>()
  for used in Set.of(uses) {
    if onward.has(used) { found.push(follow(onward, start, used)) }
  }

  found
}

// Gives each word of a circle as the definition before it spells it, which `link` says.
pub fn Circle.as_used(self, link: fn(Str, Str) -> Usage?) -> List<Usage> {
  var steps: List<Usage> = [Usage { spelled: @words[0], word: @words[0] }]
  for at in 1..@words.size {
    steps.push(link(@words[at - 1], @words[at]) else panic("each word is used by the one before"))
  }

  steps
}

// For each word that leads into a circle, returns the word to look up next.
fn steps_into_circles(graph: Graph, start: Str) -> Map<Text, Text> {
  clear = depths(graph)
  var onward = steps_toward(graph, start)
  for word, uses in graph {
    next = uses.first_where(used => graph.has(used) and not clear.has(used)) else continue
    if not onward.has(word) { onward[word] = next }
  }

  onward
}

// For each word that leads to `goal`, returns the next word on a shortest way there.
fn steps_toward(graph: Graph, goal: Str) -> Map<Text, Text> {
  var users = Map<Text, List<Text>>()
  for word, uses in graph {
    for used in uses { users.get_or_insert(used, []).push(word) }
  }

  var steps = Map<Text, Text>(), queue = Deque<Text>()
  queue.push_back(goal)
  while queue.pop_front() is some(word) {
    for user in users.get(word) else continue {
      if steps.has(user) { continue }
      steps[user] = word
      queue.push_back(user)
    }
  }

  steps
}

fn follow(onward: Map<Text, Text>, start: Str, first: Str) -> Circle {
  var words: List<Text> = [start], next = Text(first)
  while not words.has(next) {
    words.push(next)
    next = onward.get(next) else panic("a word that leads into a circle uses another that does")
  }

  words.push(next)
  Circle { words }
}

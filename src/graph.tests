// Reads lines such as "a b c", which says that a's definition uses b and c.
fn graph_of(lines: [Str]) -> Graph {
  var graph = Graph()
  for line in lines {
    words = line.words().list().map(word => Text(word))
    graph[words[0]] = copy words[1..]
  }

  graph
}

fn spelled(lines: [Str], start: Str) -> List<Text> {
  circles(graph_of(lines), start).map(circle => circle.words.join(" "))
}

test "a word's depth is that of its longest chain" {
  found = depths(graph_of(["top low mid the", "mid low", "low the"]))
  expect ["low", "mid", "top", "the"].map(word => Int(found.get(word) else 0)) == [1, 2, 3, 0]
}

test "two ways to the same word aren't a circle" {
  expect spelled(["a b c", "b d", "c d", "d the"], "a").is_empty()
}

test "each word that leads into a circle has it spelled out" {
  expect spelled(["a a the"], "a") == ["a a"]
  expect spelled(["a b the c", "b a", "c d", "d a"], "a") == ["a b a", "a c d a"]
  expect spelled(["a b", "b c", "c the d", "d c"], "a") == ["a b c d c"]
}

test "the shortest way back is shown, in place of a longer one or another circle" {
  expect spelled(["a b", "b b c e", "c d", "d a", "e a"], "a") == ["a b e a"]
}

type Node = Int where 0 <= it < 7

// The slow, plain answer: how many look-ups in a row there can be from `word`, up to `limit`.
fn longest_chain(graph: Graph, word: Str, limit: Int) -> Int {
  var reached: List<Text> = [word]
  for length in 0..limit {
    defined = graph.keys().filter(other => reached.has(other))
    if defined.is_empty() { return length }
    reached = defined.flat_map(other => copy graph[other])
  }

  limit
}

test "depths and circles agree with looking every word up" (links: List<(Node, Node)>) {
  var graph = Graph()
  for (from, to) in links[..min(links.size, 10)] { graph.get_or_insert("{from}", []).push("{to}") }

  for word, _ in graph {
    // There are seven words, so a chain of eight has gone in a circle.
    chain = longest_chain(graph, word, 8)
    expect Int(depths(graph).get(word) else 8) == chain
    expect circles(graph, word).is_empty() == (chain < 8)
    for Circle { words } in circles(graph, word) {
      expect words[0] == word and Set.of(words).size == words.size - 1
      expect words[..words.size - 1].has(words[words.size - 1])
      for at in 1..words.size { expect graph[words[at - 1]].has(words[at]) }
    }
  }
}

test "one word leads to another just when looking every word up finds it" (
  links: List<(Node, Node)>,
) {
  var graph = Graph()
  for (from, to) in links[..min(links.size, 10)] { graph.get_or_insert("{from}", []).push("{to}") }

  clear = depths(graph)
  for word, _ in clear {
    found = reachable(graph[word], other => graph.get(other).map(uses => copy uses))
    for goal, _ in clear {
      expect reaches(graph, clear, graph[word], goal) == found.has(goal)
    }
  }
}

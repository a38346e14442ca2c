import json { Tree }

// Returns a copy of the tree for each value inside it, at any depth, with a null in its place.
fn with_one_null(tree: Tree) -> List<Tree> {
  var spoiled = List<Tree>()
  match tree {
    :object(fields) => for index, name in fields.names {
      for value in with_one_null(fields.values[index]) + [Tree.null] {
        var whole = copy tree
        _ = whole.put(name, value)
        spoiled.push(whole)
      }
    }
    :list(items) => for index, item in items {
      for value in with_one_null(item) + [Tree.null] {
        var whole = copy items
        whole[index] = value
        spoiled.push(:list(whole))
      }
    }
    else => {}
  }

  spoiled
}

test "a null anywhere in any request is refused, and the id is kept unless it's the null" (
  request: Request,
) {
  datagram = json.encode(request)
  expect parse(datagram) is :valid(_, _)
  for spoiled in with_one_null(json.parse(datagram).tree()) {
    kept_id = if spoiled.get("id") == Tree.null { none } else { request.id }
    expect parse(spoiled.json()) is :invalid(told_id, _) and told_id == kept_id
  }
}

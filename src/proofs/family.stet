part of family

// Whether the two hold the census between them, apart from the root.
spec fn is_split(
  census: [Status],
  root: Status?,
  found: [Status],
  by_parent: Map<Int, List<Status>>,
) -> Bool {
  (every process in found { census.has(process) })
    and (every _, children in by_parent {
      every child in children { census.has(child) }
    })
    and every process in census {
      process.id == root?.id
        or found.has(process)
        or (by_parent.get(process.parent) is some(children) and children.has(process))
    }
}

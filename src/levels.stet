// Every record's path for a nested key.

// `categories` has a list for each level, broadest first, with every record's category there.
// Records have the same one of `path_ids` just if they have the same path, so that paths can be
// counted without comparing their text again.
pub type Levels { pub readonly categories: List<List<Text>>, pub readonly path_ids: List<Size> }
  claim @categories.size > 0 and every level in @categories { level.size == @path_ids.size }
  claim are_path_ids(@path_ids, @categories)

pub fn Levels.new(take categories: List<List<Text>>) -> Levels {
  proved require categories.size > 0
  proved require every level in categories { level.size == categories[0].size }
  claim never panics
  claim result.categories == old categories

  // A path's id is the position of the first record that has it.
  var first_with = Map<List<Text>, Size>(), path_ids = List<Size>()
  for record in 0..categories[0].size {
    invariant path_ids.size == record
    invariant every at, id in path_ids { first_with.get(path_of(at, categories)) == id }
    invariant every path: List<Text> {
      if first_with.get(path) is some(id) { id < record and path == path_of(id, categories) }
    }

    path = categories.map(level => level[record])
    path_ids.push(first_with.get_or_insert(path, record))
  }

  proof equal_paths_agree(categories, path_ids.size)
  Levels { categories, path_ids }
}

// Returns the broadest level at which the members differ, or the last if they have one path.
pub fn Levels.level_to_cut(self, members: [Size]) -> Size {
  proved require members.size > 0 and @has_paths_of(members)
  claim never panics
  claim result == @first_difference(members)

  last = @categories.size - 1
  for at, level in @categories[..last] {
    if members.any(member => level[member] != level[members[0]]) { return at }
  }

  last
}

pub fn Levels.count_paths(self, members: [Size]) -> Size {
  proved require @has_paths_of(members)
  claim never panics
  claim result == @path_count(members)

  var seen = Set<Size>()
  for at, member in members {
    invariant seen.size == @path_count(members[..at])
    invariant every id: Size {
      seen.has(id) == any other in members[..at] { @path_ids.get(other) == id }
    }

    seen.add(@path_ids[member])
  }

  seen.size
}

pub spec fn Levels.has_paths_of(self, members: [Size]) -> Bool {
  every member in members { member < @path_ids.size }
}

pub spec fn Levels.has_path(self, member: Int, path: [Text]) -> Bool {
  path.size == @categories.size and every at, level in @categories { level.get(member) == path[at] }
}

// The two records have the same categories at this many of the broadest levels.
spec fn agree(categories: [List<Text>], level_count: Int, a: Int, b: Int) -> Bool {
  every at, level in categories {
    if at < level_count { level.get(a) == level.get(b) }
  }
}

// A place is the start of a path, such as a country at a depth of 1, and an office at 2.
pub spec fn Levels.are_in_one_place(self, depth: Int, members: [Size]) -> Bool {
  every a in members {
    every b in members { agree(@categories, depth, a, b) }
  }
}

pub spec fn Levels.have_no_place_in_common(
  self,
  depth: Int,
  first: [Size],
  second: [Size],
) -> Bool {
  every a in first {
    every b in second { not agree(@categories, depth, a, b) }
  }
}

spec fn are_path_ids(ids: [Size], categories: [List<Text>]) -> Bool {
  every a in 0..ids.size {
    every b in 0..ids.size {
      (ids[a] == ids[b]) == agree(categories, categories.size, a, b)
    }
  }
}

// The broadest level at which the members differ. If there's none, it's the last level.
pub spec fn Levels.first_difference(self, members: [Size]) -> Int {
  @categories.find_where(level => not is_shared(level, members)) else (@categories.size - 1)
}

// Every record's category at the level at which these members would be cut.
pub spec fn Levels.categories_to_cut(self, members: [Size]) -> List<Text> {
  @categories.get(@first_difference(members)) else []
}

spec fn is_shared(level: [Text], members: [Size]) -> Bool {
  every a in members {
    every b in members { level.get(a) == level.get(b) }
  }
}

// The number of members whose path no earlier member has.
pub spec fn Levels.path_count(self, members: [Size]) -> Int {
  last = members.last() else return 0
  earlier = members[..members.size - 1]
  is_new = every other in earlier { not agree(@categories, @categories.size, other, last) }
  @path_count(earlier) + Int(is_new)
}

spec fn path_of(record: Int, categories: [List<Text>]) -> [Text] {
  categories.map(level => level.get(record) else "")
}

proof fn equal_paths_agree(categories: [List<Text>], record_count: Int) {
  require every level in categories { level.size == record_count }
  claim every a in 0..record_count {
    every b in 0..record_count {
      (path_of(a, categories) == path_of(b, categories)) == agree(categories, categories.size, a, b)
    }
  }
}

// Finds the connected patches among a team's desks, which is how the report knows of a split.
import ./floor { Floor }

// Divides `desks` into patches. A team that has more than one is split.
pub fn find(floor: Floor, desks: [Size]) -> List<List<Size>> {
  claim are_the_patches(floor, desks, result)

  var patches = List<List<Size>>(), rest = copy desks
  while not rest.is_empty() {
    invariant every patch in patches {
      is_connected(floor, patch) and are_apart(floor, patch, rest)
    }

    invariant every desk: Size {
      desks.count_of(desk) == rest.count_of(desk) + patches.sum(patch => patch.count_of(desk))
    }

    patches.push(take_patch(floor, edit rest))
  }

  patches
}

// Removes the first desk from `rest`, along with all that are connected to it, and returns them.
fn take_patch(floor: Floor, edit rest: List<Size>) -> List<Size> {
  require rest.size > 0
  claim result.size > 0 and is_connected(floor, result) and are_apart(floor, result, rest)
  claim every desk in old rest { result.has(desk) or rest.has(desk) }
  claim every desk in result { (old rest).has(desk) }
  claim every desk in rest { (old rest).has(desk) }
  claim every desk: Size {
    (old rest).count_of(desk) == result.count_of(desk) + rest.count_of(desk)
  }

  var patch: List<Size> = [rest.remove(0)]
  while rest.find_where(desk => patch.any(member => floor.are_neighbors(member, desk)))
      is some(at) {
    // Each desk joins as the neighbor of an earlier one, so the patch is connected at every step.
    invariant patch.size > 0 and is_connected(floor, patch)
    invariant every desk in rest { (old rest).has(desk) }

    patch.push(rest.remove(at))
  }

  patch
}

// Each patch is connected, no two could be joined, and together they're just those desks.
pub spec fn are_the_patches(floor: Floor, desks: [Size], patches: [List<Size>]) -> Bool {
  hold_exactly(patches, desks)
    and (every patch in patches { patch.size > 0 and is_connected(floor, patch) })
    and every i in 0..patches.size {
      every j in 0..patches.size { i == j or are_apart(floor, patches[i], patches[j]) }
    }
}

spec fn hold_exactly(patches: [List<Size>], desks: [Size]) -> Bool {
  (every desk in desks { patches.any(patch => patch.has(desk)) })
    and (every patch in patches { patch.all(desk => desks.has(desk)) })
    and every desk: Size {
      patches.sum(patch => patch.count_of(desk)) == desks.count_of(desk)
    }
}

// Each desk after the first is the neighbor of an earlier one.
pub spec fn is_connected(floor: Floor, patch: [Size]) -> Bool {
  every i in 1..patch.size {
    any j in 0..i { floor.are_neighbors(patch[j], patch[i]) }
  }
}

pub spec fn are_apart(floor: Floor, these: [Size], those: [Size]) -> Bool {
  every a in these {
    every b in those { not floor.are_neighbors(a, b) }
  }
}

// A split can't be missed: if some of the desks are `here`, and none of those is next to any of the
// others, there's more than one patch.
pub proof fn no_split_is_missed(floor: Floor, here: [Size], desks: [Size]) {
  require is_cut_off(floor, here, desks)
  require any desk in desks { here.has(desk) }
  require any desk in desks { not here.has(desk) }
  claim find(floor, desks).size > 1

  patches = find(floor, desks)
  if patches.size == 1 { stays_on_one_side(floor, here, patches[0], patches[0].size) }
}

// Nor is one made up: if the desks are connected in some order, there's at most one patch.
pub proof fn no_split_is_made_up(floor: Floor, ordered: [Size], desks: [Size]) {
  require is_connected(floor, ordered)
  require desks.all_distinct(desk => desk) and every desk in desks { ordered.has(desk) }
  require every desk in ordered { desks.has(desk) }
  claim find(floor, desks).size <= 1

  patches = find(floor, desks)
  if patches.size > 1 {
    // The first patch would have all of the desks, and so share one with the second.
    shared = patches[1][0]
    prove is_cut_off(floor, patches[0], ordered)
    stays_on_one_side(floor, patches[0], ordered, ordered.size)
    prove patches[0].has(shared) and desks.count_of(shared) <= 1
  }
}

pub spec fn is_cut_off(floor: Floor, here: [Size], desks: [Size]) -> Bool {
  every a in desks {
    every b in desks {
      if here.has(a) and not here.has(b) { not floor.are_neighbors(a, b) }
    }
  }
}

proof fn stays_on_one_side(floor: Floor, here: [Size], patch: [Size], count: Int) {
  require 1 <= count <= patch.size and is_connected(floor, patch)
  require is_cut_off(floor, here, patch)
  claim every i in 0..count { here.has(patch[i]) == here.has(patch[0]) }

  if count > 1 { stays_on_one_side(floor, here, patch, count - 1) }
}

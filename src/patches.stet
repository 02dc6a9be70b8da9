// Finds the connected patches among a team's desks, which is how the report knows of a split.
import ./floor { Floor }

// Divides `desks` into patches. A team that has more than one is split.
pub fn find(floor: Floor, desks: [Size]) -> List<List<Size>> {
  // The patches hold those desks and no others.
  claim every desk in desks {
    any patch in result { patch.has(desk) }
  }

  claim every patch in result {
    patch.size > 0 and every desk in patch { desks.has(desk) }
  }

  // Each patch is connected, and none of them could be joined to an earlier one.
  claim every patch in result { is_connected(floor, patch) }
  claim every i in 0..result.size {
    every j in 0..i { are_apart(floor, result[j], result[i]) }
  }

  var patches = List<List<Size>>(), rest = copy desks
  while not rest.is_empty() {
    invariant every desk in desks {
      rest.has(desk) or any patch in patches { patch.has(desk) }
    }

    invariant every patch in patches {
      is_connected(floor, patch) and are_apart(floor, patch, rest)
    }

    patches.push(take_patch(floor, edit rest))
  }

  patches
}

// Removes the first desk from `rest`, along with all that are connected to it, and returns them.
fn take_patch(floor: Floor, edit rest: List<Size>) -> List<Size> {
  require rest.size > 0
  claim result.size > 0 and is_connected(floor, result) and are_apart(floor, result, rest)
  claim every desk in old rest { result.has(desk) or rest.has(desk) }
  claim every desk in result { (old rest).has(desk) }
  claim every desk in rest { (old rest).has(desk) }

  var patch: List<Size> = [rest.remove(0)]
  while rest.find_where(desk => patch.any(member => floor.are_neighbors(member, desk)))
      is some(at) {
    // Each desk joins as the neighbor of an earlier one, so the patch is connected at every step.
    invariant patch.size > 0 and is_connected(floor, patch)
    invariant every desk in rest { (old rest).has(desk) }

    patch.push(rest.remove(at))
  }

  patch
}

// Each desk after the first is the neighbor of an earlier one.
pub spec fn is_connected(floor: Floor, patch: [Size]) -> Bool {
  every i in 1..patch.size {
    any j in 0..i { floor.are_neighbors(patch[j], patch[i]) }
  }
}

pub spec fn are_apart(floor: Floor, these: [Size], those: [Size]) -> Bool {
  every a in these {
    every b in those { not floor.are_neighbors(a, b) }
  }
}

// A split can't be missed: if the desks fall into two groups with no neighbors between them,
// however that came about, there's more than one patch.
pub proof fn no_split_is_missed(floor: Floor, here: [Size], there: [Size], desks: [Size]) {
  require every desk in desks { here.has(desk) != there.has(desk) }
  require any desk in desks { here.has(desk) }
  require any desk in desks { there.has(desk) }
  require are_apart(floor, here, there) and are_apart(floor, there, here)
  claim find(floor, desks).size > 1

  patches = find(floor, desks)
  if patches.size == 1 {
    stays_on_one_side(floor, here, there, patches[0], patches[0].size)
  }
}

proof fn stays_on_one_side(floor: Floor, here: [Size], there: [Size], patch: [Size], count: Int) {
  require 1 <= count <= patch.size and is_connected(floor, patch)
  require every desk in patch { here.has(desk) != there.has(desk) }
  require are_apart(floor, here, there) and are_apart(floor, there, here)
  claim every i in 0..count { here.has(patch[i]) == here.has(patch[0]) }

  if count > 1 { stays_on_one_side(floor, here, there, patch, count - 1) }
}

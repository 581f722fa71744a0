import ./hex
import ./plain_tree { path_from, root_of }
import ./samples { altered, head_of, numbered }

fn hash(text: Str) -> Hash { hex.to_array<32>(text) else panic("it's a hash") }

test "Certificate Transparency's reference proof from 6 leaves to 8 passes" {
  expect is_proved(
    Head {
      size: 6,
      root: hash("76e67dadbcdf1e10e1b74ddc608abd2f98dfb16fbce75277b5232a127f2087ef"),
    },
    Head {
      size: 8,
      root: hash("5dc9da79a70659a9ad559cb701ded9a2ab9d823aad2f4960cfe370eff4604328"),
    },
    [
      hash("0ebc5d3437fbe2db158b9f126a1d118e308181031d0a949f8dededebc558ef6a"),
      hash("ca854ea128ed050b41b35ffc1b87b8eb2bde461e9e3b5596ece6b9d5975a0ae0"),
      hash("d37ee418976dd95753c1c73862b9398fa2a2cf9b4ff0fdfe8b30cd95209614b7"),
    ],
  )
}

test "an honest proof passes, between any two small sizes" {
  for size in 0..=34 {
    records = numbered(size)
    for shared in 0..=size {
      expect is_proved(head_of(records[..shared]), head_of(records), path_from(shared, records))
    }
  }
}

test "a proof fails if any hash in it is changed, missing or extra" {
  for size in 2..=18 {
    records = numbered(size)
    for shared in 1..size {
      (earlier, later) = (head_of(records[..shared]), head_of(records))
      path = path_from(shared, records)
      expect not is_proved(earlier, later, []) and not is_proved(later, earlier, path)
      expect not is_proved(earlier, Head { size, root: earlier.root }, path)
      for at in 0..=path.size {
        var longer = copy path
        longer.insert(at, earlier.root)
        expect not is_proved(earlier, later, longer)
      }

      for at in 0..path.size {
        var changed = copy path
        changed[at][31] ^= 1
        expect not is_proved(earlier, later, changed)
        _ = changed.remove(at)
        expect not is_proved(earlier, later, changed)
      }
    }
  }
}

test "a tree with an altered leaf fails, with its own proof or the honest one" {
  for size in 1..=12 {
    records = numbered(size)
    for shared in 1..=size {
      for at in 0..shared {
        forked = altered(size, at)
        for path in [path_from(shared, forked), path_from(shared, records)] {
          expect not is_proved(head_of(records[..shared]), head_of(forked), path)
        }
      }
    }
  }
}

test "no made-up proof passes" (earlier: Head, size: Size, path: List<Hash>) {
  later = Head { size, root: root_of(["unrelated"]) }
  expect earlier.size == 0 or not is_proved(earlier, later, path)
}

test "a forked tree's own proof shows its fork, unless it's from a power of two" {
  for size in 2..=18 {
    for shared in 1..size {
      earlier = head_of(numbered(shared))
      for at in 0..size {
        forked = altered(size, at)
        expect is_disproved(earlier, head_of(forked), path_from(shared, forked))
          == (at < shared and not [1, 2, 4, 8, 16].has(shared))
      }
    }
  }
}

test "no proof of any tree, from any size, shows a fork in an honest head" {
  for size in 0..=12 {
    for shared in 0..=12 {
      (earlier, later) = (head_of(numbered(shared)), head_of(numbered(size)))
      for records in [numbered(size), altered(max(size, 1), at: 0), numbered(size + 1)] {
        for from in 0..=size {
          expect not is_disproved(earlier, later, path_from(from, records))
        }
      }
    }
  }
}

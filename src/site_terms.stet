// The words that the claims about a site use.
part of site

spec fn are_read_from(statements: [Statement?], lines: [Str]) -> Bool {
  statements.size == lines.size and every i, line in lines {
    statement.parse(i + 1, line) returns found and identical(statements[i], found)
  }
}

// The volumes have a pin for each pin line of the file, and no others.
spec fn are_pinned_by(volumes: [Volume], lines: [Statement?]) -> Bool {
  volumes.size == volumes_in(lines)
    and (every i, line in lines {
      if starts_with(line, "pin") {
        volumes.get(volumes_in(lines[..i]) - 1) is some(volume)
          and any pin in volume.pins { pin.line == i + 1 }
      }
    })
    and every number, volume in volumes {
      every pin in volume.pins {
        1 <= pin.line <= lines.size
          and volumes_in(lines[..pin.line - 1]) == number + 1
          and lines[pin.line - 1] is some(line)
          and pin.is_named_by(line, volume.extents)
      }
    }
}

spec fn starts_with(line: Statement?, keyword: Str) -> Bool {
  line is some(it) and it.keyword == keyword
}

spec fn volumes_in(lines: [Statement?]) -> Int { lines.count(line => starts_with(line, "volume")) }

// The line is `pin TIER`, `pin TIER extents=N` or `pin TIER extents=FIRST-LAST`.
spec fn Pin.is_named_by(self, line: Statement, volume: Span) -> Bool {
  line.keyword == "pin"
    and line.value.text == @tier.name
    and names_range(
      line.option("extents"),
      @extents.start - volume.start,
      @extents.end - 1 - volume.start,
      volume.end - volume.start,
    )
}

spec fn names_range(option: Text?, first: Int, last: Int, size: Int) -> Bool {
  text = option else return first == 0 and last == size - 1
  (before, after) = text.cut('-')
  parsed_int(before) == first and parsed_int(after else before) == last
}

spec fn follow_one_another(volumes: [Volume]) -> Bool {
  every i, volume in volumes { volume.extents.start == end_of(volumes[..i]) }
}

spec fn end_of(volumes: [Volume]) -> Int { volumes.last()?.extents.end else 0 }

spec fn Volume.holds_its_pins(self) -> Bool {
  every pin in @pins {
    @extents.start <= pin.extents.start and pin.extents.end <= @extents.end
  }
}

spec fn Volume.has_pins_in_order(self) -> Bool {
  every j, later in @pins {
    every i in 0..j { @pins[i].extents.end <= later.extents.start }
  }
}

// An extent that a pin names is pinned to that pin's tier. Any other is free, on the volume's.
pub spec fn Volume.starts(self, extent: Int, place: Place?) -> Bool {
  (every pin in @pins {
    if pin.extents.has(extent) { place == Place { tier: pin.tier, is_pinned: true } }
  })
    and (place == Place { tier: @tier, is_pinned: false }
      or any pin in @pins { pin.extents.has(extent) })
}

pub spec fn start_in(volumes: [Volume], places: [Place]) -> Bool {
  places.size == end_of(volumes) and every volume in volumes {
    every extent in volume.extents.start..volume.extents.end {
      volume.starts(extent, places.get(extent))
    }
  }
}

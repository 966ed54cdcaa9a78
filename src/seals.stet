// The checksums of a file that's been built. They wait until every other byte is final, and most
// of the search's drafts are dropped without ever needing them.
import ./checksums { Damage, Site }
import ./layouts { FieldId, Layout }

pub data Seals {
  sites: Map<FieldId, List<Site>> = Map(),
  fault: (Site, Damage)? = none,  // the one that's to be wrong
}

pub fn Seals.add(edit self, id: FieldId, site: Site) { @sites.get_or_insert(id, []).push(site) }

// Writes each checksum, after those that it covers. Returns whether the file got the fault, which
// the true value may rule out.
pub fn Seals.apply(self, layout: Layout, edit file: [u8]) -> ignorable Bool {
  var has_fault = false
  for id, checksum in layout.checksums {
    sites = @sites.get(id) else continue
    format = layout.number(id).format
    for site in sites {
      var value = checksum.algorithm.value_in(file, site)
      if @fault is some((faulty, damage))
          and faulty == site
          and damage.done_to(value, format.width) is some(wrong) {
        (value, has_fault) = (wrong, true)
      }

      format.store(value, edit file[site.own.start..site.own.end])
    }
  }

  has_fault
}

// Returns whether each byte of the file goes into the faulty checksum, directly or through another.
pub fn Seals.inputs_to_fault(self, layout: Layout, file_size: Size) -> List<Bool> {
  var is_input = List.filled(file_size, false)
  if @fault is some((site, _)) { is_input[site.own.start] = true }
  for id in layout.checksums.keys().reversed() {
    sites = @sites.get(id) else continue
    for site in sites {
      if is_input[site.own.start] { is_input[site.covered.start..site.covered.end].fill(true) }
    }
  }

  is_input
}

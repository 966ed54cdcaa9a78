// The checksums of a file that's been built. They wait until every other byte is final, and most
// of the search's drafts are dropped without ever needing them.
import ./checksums { Site }
import ./layouts { FieldId, Layout }

pub data Seals { sites: Map<FieldId, List<Site>> = Map() }

pub fn Seals.add(edit self, id: FieldId, site: Site) { @sites.get_or_insert(id, []).push(site) }

// Writes each checksum, after those that it covers.
pub fn Seals.apply(self, layout: Layout, edit file: [u8]) {
  for id, checksum in layout.checksums {
    sites = @sites.get(id) else continue
    format = layout.number(id).format
    for site in sites {
      value = checksum.algorithm.value_in(file, site)
      format.store(value, edit file[site.own.start..site.own.end])
    }
  }
}

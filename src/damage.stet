// Works out the report's two tables of damaged cartons.
import ./furniture { Kind, Listing, PackingList }
import ./loading { Positions }

spec fn is_damaged_of(kind: Kind, listing: Listing?) -> Bool {
  listing is some(known) and known.is_damaged and known.kind == kind
}

// The barcodes of each kind's damaged cartons.
pub fn written_off(packing_list: PackingList) -> Map<Kind, List<Text>> {
  // A damaged carton is there once, under its own kind, and no other carton is.
  claim every _, listing in packing_list {
    if listing.is_damaged { result.has(listing.kind) }
  }

  claim every kind, barcodes in result {
    every barcode: Text {
      barcodes.count_of(barcode)
        == if is_damaged_of(kind, packing_list.get(barcode)) { 1 } else { 0 }
    }
  }

  grouped<Kind>(packing_list, (_, listing) => listing.kind)
}

// The barcodes of the damaged cartons that are aboard, by their container and kind.
pub type DamagedAboard = Map<(Text, Kind), List<Text>>

pub fn still_aboard(packing_list: PackingList, positions: Positions) -> DamagedAboard {
  // Each is there once, under its own container and kind, and no other carton is.
  claim every barcode, listing in packing_list {
    if listing.is_damaged and positions.get(barcode) is some(container) {
      result.has((container, listing.kind))
    }
  }

  claim every (container, kind), barcodes in result {
    every barcode: Text {
      belongs =
        is_damaged_of(kind, packing_list.get(barcode)) and positions.get(barcode) == container
      barcodes.count_of(barcode) == if belongs { 1 } else { 0 }
    }
  }

  grouped<(Text, Kind)>(
    packing_list,
    (barcode, listing) => (try positions.get(barcode), listing.kind),
  )
}

// The damaged cartons' barcodes in the packing list's order, by their keys. One with no key is left
// out.
fn grouped<K: Key + Copy>(
  packing_list: PackingList,
  key_of: fn(Text, Listing) -> K?,
) -> Map<K, List<Text>> {
  claim every barcode, listing in packing_list {
    if listing.is_damaged and key_of(barcode, listing) is some(key) { result.has(key) }
  }

  claim every key, barcodes in result {
    every barcode: Text {
      belongs =
        packing_list.get(barcode) is some(it) and it.is_damaged and key_of(barcode, it) == key
      barcodes.count_of(barcode) == if belongs { 1 } else { 0 }
    }
  }

  var groups = Map<K, List<Text>>()
  for barcode, listing in packing_list {
    invariant every other, it in packing_list {
      if it.is_damaged and not _rest.has(other) and key_of(other, it) is some(key) {
        groups.has(key)
      }
    }

    invariant every key, barcodes in groups {
      every other: Text {
        belongs = packing_list.get(other) is some(it) and it.is_damaged and key_of(other, it) == key
        barcodes.count_of(other) == if belongs and not _rest.has(other) { 1 } else { 0 }
      }
    }

    if listing.is_damaged and key_of(barcode, listing) is some(key) {
      groups.get_or_insert(key, []).push(barcode)
    }
  }

  groups
}

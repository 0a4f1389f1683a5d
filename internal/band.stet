// A band is the thresholds that are just `above` one level and `up_to` another. With no `above`, it
// has no lower end. Each item of news is about a band, and so is each rarity.
import ./order { is_at_least, is_below, is_nan }
import ./scan { reaches }

pub fn is_between<T: Ordered>(threshold: T, above: T?, up_to: T) -> Bool {
  is_at_least(up_to, threshold) and is_above(threshold, above)
}

// Every level is above none.
pub fn is_above<T: Ordered>(level: T, floor: T?) -> Bool {
  not (floor is some(value) and is_at_least(value, level))
}

// Only claims use this. News and Rarity have the two fields themselves, which is what users see.
pub spec data Band<T> { above: T?, up_to: T }

// Whether the band has some threshold, and its floor isn't a NaN.
pub spec fn Band.is_proper<T: Ordered>(self) -> Bool {
  not is_nan(@up_to) and if @above is some(floor) { is_below(floor, @up_to) }
}

// Whether no item's band is empty, and each is wholly below those before it.
pub spec fn descends<Item, T: Ordered + Copy>(items: [Item], band_of: fn(Item) -> Band<T>) -> Bool {
  every j in 0..items.size {
    band_of(items[j]).is_proper()
      and every i in 0..j { reaches(band_of(items[i]).above, band_of(items[j]).up_to) }
  }
}

import ./stems { slot_count, stem_count }

// The most entries that a page may have and be a short list. With 0, every page in use is a direct
// table. The highest allows a prefix for each stem and a link below each slot, so then none is.
pub type Threshold = Int where 0 <= it <= stem_count + slot_count

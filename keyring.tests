fn fingerprint_of(value: u8) -> Text { "{Key.new([value; 32]).fingerprint}" }

test fingerprint_of {
  1 => "72cd6e84"
  2 => "75877bb4"
  3 => "648aa5c5"
}

// Parses /proc/PID/maps, whose lines are like "7f10-7f20 rw-s 00000000 fe:00 2472   /out.bin".
import system
import ./kernel { Inode, Mapping }

// None if the listing is malformed.
pub fn shared_writable(listing: [u8]) -> List<Mapping>? {
  var mappings = List<Mapping>()
  for line in listing.split('\n') {
    if line.is_empty() { continue }
    (access, rest) = (try line.cut(' ').1).cut(' ')
    [_, write, _, sharing] = access else return none
    if write == 'w' and sharing == 's' { mappings.push(try parse_mapping(try rest)) }
  }

  mappings
}

// `fields` starts at the offset.
fn parse_mapping(fields: [u8]) -> Mapping? {
  (device, after_device) = (try fields.cut(' ').1).cut(' ')
  (number, name) = (try after_device).cut(' ')
  Mapping {
    // A stat gives the same 64 bits as an Int.
    inode: Inode { device: try parse_device(device), number: Int.wrap(try number.to_u64()) },
    path: system.decode_file_name((name else []).trim_start()),
  }
}

// Packs "MAJOR:MINOR" as a stat does.
fn parse_device(text: [u8]) -> Int? {
  (before, after) = text.cut(':')
  major = try before.parse_digits_max(16, 0xfff)
  minor = try (try after).parse_digits_max(16, 0xf_ffff)
  (minor & 0xff) | (major << 8) | ((minor >> 8) << 20)
}

// Whether the device stands for no disk, which Linux shows by a major number of 0.
pub fn is_made_up(device: Int) -> Bool { ((device >> 8) & 0xfff) == 0 }

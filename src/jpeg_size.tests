import codec

// A picture of 3 by 2 pixels, from Chromium's canvas.
const sample_base64 = """
  /9j/4AAQSkZJRgABAQAAAQABAAD/4gHYSUNDX1BST0ZJTEUAAQEAAAHIAAAAAAQwAABtbnRyUkdCIFhZWiAH4AABAAEAAAAA
  AABhY3NwAAAAAAAAAAAAAAAAAAAAAAAAAAAAAAAAAAAAAQAA9tYAAQAAAADTLQAAAAAAAAAAAAAAAAAAAAAAAAAAAAAAAAAA
  AAAAAAAAAAAAAAAAAAAAAAAAAAAAAAAAAAlkZXNjAAAA8AAAACRyWFlaAAABFAAAABRnWFlaAAABKAAAABRiWFlaAAABPAAA
  ABR3dHB0AAABUAAAABRyVFJDAAABZAAAAChnVFJDAAABZAAAAChiVFJDAAABZAAAAChjcHJ0AAABjAAAADxtbHVjAAAAAAAA
  AAEAAAAMZW5VUwAAAAgAAAAcAHMAUgBHAEJYWVogAAAAAAAAb6IAADj1AAADkFhZWiAAAAAAAABimQAAt4UAABjaWFlaIAAA
  AAAAACSgAAAPhAAAts9YWVogAAAAAAAA9tYAAQAAAADTLXBhcmEAAAAAAAQAAAACZmYAAPKnAAANWQAAE9AAAApbAAAAAAAA
  AABtbHVjAAAAAAAAAAEAAAAMZW5VUwAAACAAAAAcAEcAbwBvAGcAbABlACAASQBuAGMALgAgADIAMAAxADb/2wBDAAMCAgIC
  AgMCAgIDAwMDBAYEBAQEBAgGBgUGCQgKCgkICQkKDA8MCgsOCwkJDRENDg8QEBEQCgwSExIQEw8QEBD/2wBDAQMDAwQDBAgE
  BAgQCwkLEBAQEBAQEBAQEBAQEBAQEBAQEBAQEBAQEBAQEBAQEBAQEBAQEBAQEBAQEBAQEBAQEBD/wAARCAACAAMDASIAAhEB
  AxEB/8QAFQABAQAAAAAAAAAAAAAAAAAAAAn/xAAUEAEAAAAAAAAAAAAAAAAAAAAA/8QAFAEBAAAAAAAAAAAAAAAAAAAAAP/E
  ABQRAQAAAAAAAAAAAAAAAAAAAAD/2gAMAwEAAhEDEQA/AJVAA//Z
  """

pub fn sample_jpeg() -> List<u8> {
  codec.from_base64(sample_base64.replace("\n", "")) else never
}

expect of(sample_jpeg()) is some((3, 2))

test "a file that's cut short gives its true size, or none" {
  whole = sample_jpeg()
  for size in 0..whole.size { expect of(whole[..size]) is none | some((3, 2)) }
}

test "nothing is skipped that a browser might read in another way" {
  oddities: List<List<u8>> = [
    [0x00],                    // a stray byte
    [0xff],                    // padding
    [0xff, 0xd0, 0x00, 0x02],  // a marker that has no length
    [0xff, 0xe1, 0x00, 0x00],  // a length that's too short
    [0xff, 0xc9, 0x00, 0x02],  // another kind of segment that gives a size
  ]

  whole = sample_jpeg()
  for oddity in oddities { expect of(concat([whole[..2], oddity, whole[2..]])) is none }
}

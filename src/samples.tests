// Card files that several modules' tests share.

// An inch-wide card whose three poses are plain red, green and blue.
pub const traffic_light = """
  size 25.4 2.54
  ribs 40 lpi
  printer 600 dpi
  pose red
    rect #ff0000 0 0 2000 2000
  pose green
    rect #00ff00 0 0 2000 2000
  pose blue
    rect #0000ff 0 0 2000 2000
  """

// Why a patch of a vivid color isn't the page.

part of page

proof fn a_vivid_color_is_far_from_gray(color: Color, gray: Color, options: Options) {
  claim if legend.is_vivid(color, options) and gray.is_gray() {
    not color.is_near(gray, options.noise())
  }

  noise = options.noise()
  if color.is_near(gray, noise) {
    prove (Int(color.red) - gray.red).abs() <= noise
    prove (Int(color.green) - gray.green).abs() <= noise
    prove (Int(color.blue) - gray.blue).abs() <= noise
  }
}

spec fn may_be_blank(picture: Picture, has_page_color: [Bool], flags: [Bool]) -> Bool {
  flags.size == picture.size() and every at, flag in flags {
    not flag or picture.bytes.get(4 * at + 3) != 255 or has_page_color.get(at) == true
  }
}

//! Pictures in the layout that the library takes, and binary PPM files to keep them in.

/// Red, green, blue and alpha for each pixel, row by row from the top.
#[derive(Clone, Debug, PartialEq)]
pub struct Picture {
    pub width: usize,
    pub height: usize,
    pub pixels: Vec<u8>,
}

impl Picture {
    /// Returns `None` unless the file is a binary PPM with 8 bits for each channel.
    pub fn from_ppm(file: &[u8]) -> Option<Picture> {
        let mut rest = file.strip_prefix(b"P6")?;
        let width = header_number(&mut rest)?;
        let height = header_number(&mut rest)?;
        let maximum = header_number(&mut rest)?;
        let (_separator, body) = rest.split_first()?;
        if maximum != 255 || body.len() != width.checked_mul(height)?.checked_mul(3)? {
            return None;
        }
        let pixels = body.chunks(3).flat_map(|rgb| [rgb[0], rgb[1], rgb[2], 255]).collect();
        Some(Picture { width, height, pixels })
    }

    pub fn to_ppm(&self) -> Vec<u8> {
        let mut file = format!("P6\n{} {}\n255\n", self.width, self.height).into_bytes();
        file.extend(self.pixels.chunks(4).flat_map(|pixel| &pixel[..3]));
        file
    }

    pub fn color(&self, x: usize, y: usize) -> [u8; 3] {
        let at = 4 * (y * self.width + x);
        [self.pixels[at], self.pixels[at + 1], self.pixels[at + 2]]
    }

    pub fn fill(&mut self, x: usize, y: usize, width: usize, height: usize, color: [u8; 3]) {
        for row in y..y + height {
            for column in x..x + width {
                self.pixels[4 * (row * self.width + column)..][..3].copy_from_slice(&color);
            }
        }
    }
}

fn header_number(rest: &mut &[u8]) -> Option<usize> {
    *rest = rest.trim_ascii_start();
    while rest.starts_with(b"#") {
        let line_end = rest.iter().position(|&byte| byte == b'\n')?;
        *rest = rest[line_end..].trim_ascii_start();
    }
    let (digits, after) = rest.split_at(rest.iter().position(u8::is_ascii_whitespace)?);
    *rest = after;
    std::str::from_utf8(digits).ok()?.parse().ok()
}

#[cfg(test)]
mod tests {
    use super::*;

    #[test]
    fn a_file_is_read_and_written_back() {
        let picture = Picture::from_ppm(b"P6 # by hand\n2 1\n255\n\n  abc").unwrap();
        assert_eq!(picture.pixels, b"\n  \xffabc\xff");
        assert_eq!(picture.to_ppm(), b"P6\n2 1\n255\n\n  abc");
    }

    #[test]
    fn other_files_are_refused() {
        for file in [&b""[..], b"P3 1 1 255 0 0 0", b"P6 2 1 255 abc", b"P6 1 1 15 abc"] {
            assert_eq!(Picture::from_ppm(file), None);
        }
    }
}

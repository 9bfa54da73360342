// Reads lines of a lookup's index and an input in hex, and prints each lookup's answer.
use lookups::*;
use std::io::{stdin, stdout, BufWriter, Write};

fn main() {
    let lookups: &[fn(&[u8]) -> i32] = &[NAMES];
    let mut out = BufWriter::new(stdout());
    for line in stdin().lines() {
        let line = line.unwrap();
        let (index, hex) = line.split_once(':').unwrap();
        let byte_at = |at: usize| u8::from_str_radix(&hex[at..at + 2], 16).unwrap();
        let input: Vec<u8> = (0..hex.len()).step_by(2).map(byte_at).collect();
        writeln!(out, "{}", lookups[index.parse::<usize>().unwrap()](&input)).unwrap();
    }
}

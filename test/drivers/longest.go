// Reads lines of a longest match's index and an input in hex, and prints each result and length.
package main

import (
	"bufio"
	"encoding/hex"
	"fmt"
	"os"
	"strconv"
	"strings"

	. "exam/lookups"
)

func main() {
	lookups := []func(string, *int) int{NAMES}
	out := bufio.NewWriter(os.Stdout)
	defer out.Flush()
	for lines := bufio.NewScanner(os.Stdin); lines.Scan(); {
		number, digits, _ := strings.Cut(lines.Text(), ":")
		index, _ := strconv.Atoi(number)
		input, _ := hex.DecodeString(digits)
		length := -1
		result := lookups[index](string(input), &length)
		fmt.Fprintln(out, result, length)
	}
}

// Reads lines of a lookup's index and an input in hex, and prints each lookup's answer.
package main

import (
	"bufio"
	"encoding/hex"
	"fmt"
	"os"
	"strconv"
	"strings"

	. "exam/lookups"
)

func main() {
	lookups := []func(string) int{NAMES}
	out := bufio.NewWriter(os.Stdout)
	defer out.Flush()
	for lines := bufio.NewScanner(os.Stdin); lines.Scan(); {
		number, digits, _ := strings.Cut(lines.Text(), ":")
		index, _ := strconv.Atoi(number)
		input, _ := hex.DecodeString(digits)
		fmt.Fprintln(out, lookups[index](string(input)))
	}
}

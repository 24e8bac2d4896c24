package digester_test

import (
	"os"
	"regexp"
	"strings"
	"testing"
)

func readFile(t *testing.T, path string) string {
	t.Helper()
	text, err := os.ReadFile(path)
	if err != nil {
		t.Fatal(err)
	}
	return string(text)
}

func checkShown(t *testing.T, text string) {
	t.Helper()
	if !strings.Contains(readFile(t, "../../README.md"), text) {
		t.Errorf("README.md doesn't show:\n%s", text)
	}
}

func TestTheProgramThatIsShownIsTheOneThatIsTested(t *testing.T) {
	example := regexp.MustCompile(`(?s)func Example\(\) \{(.*?)\t// Output:(.*?)\}`)
	parts := example.FindStringSubmatch(readFile(t, "example_test.go"))
	checkShown(t, "func main() {"+parts[1]+"}\n```")
	checkShown(t, strings.ReplaceAll(parts[2], "\t// ", "    "))
}

func TestTheLoopThatIsShownIsTheOneThatIsTested(t *testing.T) {
	loop := regexp.MustCompile(`(?s)func digestWithLookups\(.*?\n\) \{(.*?\n)\}`)
	body := loop.FindStringSubmatch(readFile(t, "example_test.go"))[1]
	checkShown(t, "```go"+strings.ReplaceAll(body, "\n\t", "\n")+"```")
}

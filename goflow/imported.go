package goflow

import (
	"errors"
	"go/ast"
	"go/parser"
	"go/token"
	"go/types"
	"regexp"
	"slices"
	"strings"
)

// Imports aren't read, so all that's known of one is the names that the code uses. This file holds all that's assumed
// from those names, and no other file tests for one. Any other import has no known type (see lost.go), and may do
// anything with what it's given (see outside.go) but overwrite a controller.

// unreadImports gives go/types an empty package along with an error. It then accepts any name from
// that package, and gives it the invalid type.
type unreadImports struct {
	fset             *token.FileSet
	hasAtomicPointer bool
}

var errUnread = errors.New("imports aren't read")

// This finds the usual name in paths such as math/rand/v2, gopkg.in/yaml.v3 and x/go-gpio.
var packageName = regexp.MustCompile(`(\w+?)(?:[./]v\d+|[.-]go)?$`)

func (u unreadImports) Import(path string) (*types.Package, error) {
	if path == "unsafe" {
		return types.Unsafe, nil
	}
	if path == "sync/atomic" && u.hasAtomicPointer {
		file, _ := parser.ParseFile(u.fset, "", atomicPointer, 0)
		known, _ := new(types.Config).Check(path, u.fset, []*ast.File{file}, nil)
		return known, errUnread
	}
	name := path
	if match := packageName.FindStringSubmatch(path); match != nil {
		name = match[1]
	}
	return types.NewPackage(path, name), errUnread
}

// isImported is true of the parts of atomicPointer. go/types finds no object for other imported names.
func (s *loadStage) isImported(object types.Object) bool {
	return object != nil && object.Pkg() != nil && object.Pkg() != s.pkg
}

// calledPackage returns the import path for a call such as fmt.Println(), or else "".
func (s *loadStage) calledPackage(call *ast.CallExpr) string {
	if selector, ok := ast.Unparen(call.Fun).(*ast.SelectorExpr); ok {
		return s.packageOf(selector)
	}
	return ""
}

func (s *loadStage) packageOf(selector *ast.SelectorExpr) string {
	name, _ := selector.X.(*ast.Ident)
	if imported, ok := s.info.Uses[name].(*types.PkgName); ok {
		return imported.Imported().Path()
	}
	return ""
}

// callsImported reports whether an expression is a call of that package's function.
func (s *loadStage) callsImported(e ast.Expr, path, name string) bool {
	call, ok := ast.Unparen(e).(*ast.CallExpr)
	return ok && s.calledPackage(call) == path && s.calledName(call).Name == name
}

// The types that imports give, for restoring.go and for a lost type's makeup.

const atomicPointer = `package atomic
	type Pointer[T any] struct{}
	func (*Pointer[T]) Load() *T { return nil }
	func (*Pointer[T]) Store(*T) {}
	func (*Pointer[T]) Swap(*T) *T { return nil }
	func (*Pointer[T]) CompareAndSwap(_, _ *T) bool { return false }`

func (s *loadStage) namesAtomicPointer(selector *ast.SelectorExpr) bool {
	return s.packageOf(selector) == "sync/atomic" && selector.Sel.Name == "Pointer"
}

// iteratesLikeRange is true of an iterator that gives a loop what its collection would, in some order.
func (s *loadStage) iteratesLikeRange(call *ast.CallExpr) bool {
	return s.callsIterator(call, "All", "Backward", "Keys")
}

// iteratesOverValues is true of one that leaves out the keys.
func (s *loadStage) iteratesOverValues(call *ast.CallExpr) bool {
	return s.callsIterator(call, "Values")
}

func (s *loadStage) callsIterator(call *ast.CallExpr, names ...string) bool {
	path := s.calledPackage(call)
	return (path == "slices" || path == "maps") && slices.Contains(names, s.calledName(call).Name)
}

// neverReturnsArgument reports whether a function's result is known not to be a controller that it's given.
func neverReturnsArgument(path, name string) bool {
	return isEncoderName(name) || path == "context" || slices.Contains(printingPackages, path)
}

// What calls do to a guard, for outside.go.

var (
	waitingMethods    = []string{"Lock", "RLock", "TryLock", "TryRLock", "Wait", "Acquire"}
	printingPackages  = []string{"errors", "fmt", "log"}
	methodsOfPrinting = []string{"Error", "Format", "GoString", "String", "Write"}
	scanners          = regexp.MustCompile(`^(S|Fs|Ss)can`)
	cleanups          = regexp.MustCompile(`(?i)(cancel|close|done|flush|release|stop|unlock)$`)
)

// isWaitingName is true of a method that lets other goroutines' work show.
func isWaitingName(name string) bool { return slices.Contains(waitingMethods, name) }

// isPrinting is true of a call that only formats its arguments. That's wrongly so of fmt.Append and its like.
func (s *loadStage) isPrinting(call *ast.CallExpr) bool {
	return slices.Contains(printingPackages, s.calledPackage(call)) && !scanners.MatchString(s.calledName(call).Name)
}

// setsThroughPointer is true of the one call that counts as printing, and yet writes to its argument.
func (s *loadStage) setsThroughPointer(call *ast.CallExpr) bool {
	return s.callsImported(call, "errors", "As")
}

func isCalledByPrinting(method string) bool { return slices.Contains(methodsOfPrinting, method) }

// neverRecovers is true of a deferred call that can't stop a panic.
func (s *loadStage) neverRecovers(call *ast.CallExpr) bool {
	name := s.calledName(call)
	return name != nil && cleanups.MatchString(name.Name) || slices.Contains(printingPackages, s.calledPackage(call))
}

func (s *loadStage) neverReturns(call *ast.CallExpr) bool {
	name := s.calledName(call)
	if builtin, ok := s.info.Uses[name].(*types.Builtin); ok {
		return builtin.Name() == "panic"
	}
	switch s.calledPackage(call) {
	case "os":
		return name.Name == "Exit"
	case "log":
		return strings.HasPrefix(name.Name, "Fatal") || strings.HasPrefix(name.Name, "Panic")
	}
	return false
}

// Errors and lookup tables.

// callsErrorMaker is true of a call whose error is never nil.
func (s *loadStage) callsErrorMaker(e ast.Expr) bool {
	return s.callsImported(e, "errors", "New") || s.callsImported(e, "fmt", "Errorf")
}

// callsContains is true of the only import that a fixed table may be given to. It calls no method of its arguments.
func (s *loadStage) callsContains(call *ast.CallExpr) bool {
	return s.callsImported(call, "slices", "Contains")
}

// maySearchSlice reports whether a call may compare its second argument with the elements of its first.
func (s *loadStage) maySearchSlice(call *ast.CallExpr) bool {
	return s.calledPackage(call) == "slices" && len(call.Args) == 2
}

// The imports that can overwrite a controller, for escapes.go and decoders.go.

// isUnchecked is true of a package that lets code write to a field without naming its type.
func isUnchecked(path string) bool { return path == "reflect" || path == "unsafe" }

func (s *loadStage) namesMapFiller(selector *ast.SelectorExpr) bool {
	return s.packageOf(selector) == "maps" && (selector.Sel.Name == "Copy" || selector.Sel.Name == "Insert")
}

var (
	decoderNames   = regexp.MustCompile(`^(?i:unmarshal|decode)|^Read$`)
	encoderNames   = regexp.MustCompile(`^(?i:marshal|encode)`)
	standardCodecs = regexp.MustCompile(`^encoding/(json|xml|binary)$`)
)

func isDecoderName(name string) bool { return decoderNames.MatchString(name) }

func isEncoderName(name string) bool { return encoderNames.MatchString(name) }

// isDecoderType is true of func(…, any) error.
func isDecoderType(t types.Type) bool {
	signature, ok := t.Underlying().(*types.Signature)
	if !ok || signature.Params().Len() == 0 || signature.Results().Len() != 1 {
		return false
	}
	last := signature.Params().At(signature.Params().Len() - 1)
	return types.Identical(last.Type(), anyType) && types.Identical(signature.Results().At(0).Type(), errorType)
}

// onlyDecodesIntoLast is true of a decoder that leaves all but its last argument alone.
func (s *loadStage) onlyDecodesIntoLast(call *ast.CallExpr) bool {
	return standardCodecs.MatchString(s.calledPackage(call))
}

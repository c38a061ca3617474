package goflow

import (
	"bytes"
	"errors"
	"fmt"
	"go/ast"
	"go/build"
	"go/parser"
	"go/token"
	"go/types"
	"io"
	"regexp"
	"slices"
)

// A File is one source file of the package.
type File struct {
	Name    string
	Content []byte
}

// A loadStage is a package that has been parsed and type-checked.
type loadStage struct {
	fset    *token.FileSet
	files   []*ast.File
	skipped []string // the files that build constraints leave out
	pkg     *types.Package
	info    *types.Info
	fields  map[string][]*types.Var // of every struct, by name
}

func load(files []File, tags []string) (*loadStage, error) {
	s := &loadStage{fset: token.NewFileSet()}
	for _, file := range files {
		isBuilt, err := matchesConstraints(file, tags)
		if err != nil {
			return nil, err
		}
		if !isBuilt {
			s.skipped = append(s.skipped, file.Name)
			continue
		}
		parsed, err := parser.ParseFile(s.fset, file.Name, file.Content, parser.SkipObjectResolution)
		if err != nil {
			return nil, err
		}
		s.files = append(s.files, parsed)
	}
	if len(s.files) == 0 {
		return nil, errors.New("there are no Go files to build")
	}
	return s, s.check(hints{})
}

// CheckAlone fails if one of the files beside a file is built, unless it's known to be in another package.
func CheckAlone(file File, beside []File, tags []string) error {
	own, err := packageNameIn(file)
	if err != nil {
		return err
	}
	for _, other := range beside {
		name, nameErr := packageNameIn(other)
		if isBuilt, err := matchesConstraints(other, tags); err == nil && !isBuilt {
			continue
		} else if nameErr != nil {
			return fmt.Errorf("%s may be in the same package as %s, so give their folder", other.Name, file.Name)
		} else if name == own {
			return fmt.Errorf("%s is in the same package as %s, so give their folder", other.Name, file.Name)
		}
	}
	return nil
}

func packageNameIn(file File) (string, error) {
	parsed, err := parser.ParseFile(token.NewFileSet(), file.Name, file.Content, parser.PackageClauseOnly)
	if err != nil {
		return "", err
	}
	return parsed.Name.Name, nil
}

func matchesConstraints(file File, tags []string) (bool, error) {
	context := build.Default
	context.BuildTags = tags
	context.CgoEnabled = true
	context.OpenFile = func(string) (io.ReadCloser, error) {
		return io.NopCloser(bytes.NewReader(file.Content)), nil
	}
	return context.MatchFile("", file.Name)
}

// check returns the first type error that isn't just a result of leaving the imports unread.
func (s *loadStage) check(told hints, more ...*ast.File) error {
	s.info = &types.Info{
		Types:      map[ast.Expr]types.TypeAndValue{},
		Instances:  map[*ast.Ident]types.Instance{},
		Defs:       map[*ast.Ident]types.Object{},
		Uses:       map[*ast.Ident]types.Object{},
		Implicits:  map[ast.Node]types.Object{},
		Selections: map[*ast.SelectorExpr]*types.Selection{},
	}
	var problems []types.Error
	config := types.Config{
		Importer: unreadImports{s.fset, told.usesAtomicPointer},
		Error:    func(err error) { problems = append(problems, err.(types.Error)) },
	}
	told.standIns.swap()
	s.pkg, _ = config.Check(s.files[0].Name.Name, s.fset, slices.Concat(s.files, more), s.info)
	told.standIns.swap()
	s.indexFields()

	if err := s.firstRealError(problems); err != nil {
		return err
	}
	if err := s.uncheckedLiteral(); err != nil {
		return err
	}
	return s.firstRealError(s.checkSkipped())
}

func (s *loadStage) firstRealError(problems []types.Error) error {
	// go/types can't find a member that's promoted from an imported type, such as sync.Mutex's Lock.
	mayBePromoted := map[token.Pos]bool{}
	s.inspect(func(node ast.Node) {
		if selector, ok := node.(*ast.SelectorExpr); ok && s.info.Uses[selector.Sel] == nil {
			mayBePromoted[selector.Sel.Pos()] = selector.Sel.IsExported() &&
				embedsLost(s.typeOf(selector.X), map[types.Type]bool{})
		}
	})
	for _, problem := range problems {
		if !problem.Soft && !mayBePromoted[problem.Pos] && !causedByImports.MatchString(problem.Msg) {
			return problem
		}
	}
	return nil
}

// checkSkipped checks each expression that go/types passed over because of an imported value beside it,
// such as the bound in hw.Buffer[:t.next()].
func (s *loadStage) checkSkipped() (problems []types.Error) {
	notExpressions := map[ast.Node]bool{}
	s.inspect(func(node ast.Node) {
		switch node := node.(type) {
		case *ast.SelectorExpr:
			notExpressions[node.Sel] = true
		case *ast.KeyValueExpr: // A key that's just a name may be a field's.
			_, notExpressions[node.Key] = node.Key.(*ast.Ident)
			return
		case *ast.CompositeLit:
			notExpressions[node] = node.Type == nil
		}
		if e, ok := node.(ast.Expr); ok && !notExpressions[e] && s.isSkipped(e) {
			var problem types.Error
			if errors.As(types.CheckExpr(s.fset, s.pkg, e.Pos(), e, s.info), &problem) &&
				!followsFromImports.MatchString(problem.Msg) {
				problems = append(problems, problem)
			}
		}
	})
	return problems
}

// isSkipped reports whether an expression has names, and go/types has looked up none of them.
func (s *loadStage) isSkipped(e ast.Expr) (hasNames bool) {
	for node := range ast.Preorder(e) {
		if name, ok := node.(*ast.Ident); ok && name.Name != "_" {
			if _, isDefined := s.info.Defs[name]; isDefined || s.info.Uses[name] != nil {
				return false
			}
			hasNames = true
		}
	}
	return hasNames
}

// uncheckedLiteral fails if go/types skipped a function, as it does in the key of an imported map. It
// can't be checked later, since CheckExpr stops at the first error.
func (s *loadStage) uncheckedLiteral() (err error) {
	s.inspect(func(node ast.Node) {
		if literal, ok := node.(*ast.FuncLit); ok && err == nil && s.isLost(literal) {
			err = fmt.Errorf("%s: this function can't be checked without the imports", s.fset.Position(node.Pos()))
		}
	})
	return err
}

// Valid code gets these errors when its imports are unread. For example, go/types doesn't see that
// panic(fmt.Sprint(x)) ends a function.
var causedByImports = regexp.MustCompile(errUnread.Error() +
	`|^missing return|have \(unknown type\)|^duplicate key unknown|^missing type in composite literal`)

// go/types drops these errors itself once an import has failed, but CheckExpr starts afresh.
var followsFromImports = regexp.MustCompile(`invalid (type|operand)`)

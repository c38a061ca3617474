// The Go side of reader.stet. It only converts between Stet's types and goflow's.
package main

import (
	"statemap/goflow"
	"strings"
)

func Describe(sources []Source, query Query) (Description, error) {
	files := convert(sources, func(s Source) goflow.File { return goflow.File(s) })
	found, err := goflow.Describe(files, goflow.Query(query))
	if err != nil {
		return Description{}, Refused{Message: strings.ToValidUTF8(err.Error(), "\uFFFD")}
	}
	return Description{
		Constants: convert(found.Constants, func(c goflow.Constant) Constant { return Constant(c) }),
		Skipped:   found.Skipped,
	}, nil
}

func convert[From, To any](items []From, one func(From) To) []To {
	converted := make([]To, len(items))
	for index, item := range items {
		converted[index] = one(item)
	}
	return converted
}

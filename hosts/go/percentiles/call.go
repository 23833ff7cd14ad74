// How the package calls the library, and reads what comes back.

package percentiles

// #cgo LDFLAGS: ${SRCDIR}/lib/libpercentiles.a
// #include "lib/percentiles.h"
import "C"

import (
	_ "embed"
	"fmt"
	"runtime"
	"unsafe"
)

// Go's cache doesn't look at an archive in LDFLAGS, so this makes it notice a new build.
//
//go:embed lib/libpercentiles.a
var _ string

// A status says whether a call returned or was aborted.
type status = C.percentiles_TryStatus

// attempt makes a call, and turns an abort into an error.
func attempt(call func() status) error {
	// The reason for an abort belongs to the thread.
	runtime.LockOSThread()
	defer runtime.UnlockOSThread()
	if call() != C.percentiles_RETURNED {
		return fmt.Errorf("%w: %s", ErrAborted, C.GoString(C.percentiles_stopped()))
	}
	return nil
}

// request makes a call that the library may refuse, and turns a refusal or an abort into an error.
// R is the call's result, and T is its answer: for a C.percentiles_SumOrProblem, that's a
// C.percentiles_Sum. The answer that it returns points into the result.
func request[T, R any](call func(result *R) status) (*T, error) {
	return requestInto[T](new(R), call)
}

// requestInto is like request, but lets a loop use the same result for each of its calls.
//
// The header declares every result as a tag and then a union of a T and a problem, but cgo shows a
// union as bare bytes. The casts here are sound because `layout` has the same fields, Go aligns them
// as C does, and only the member that the tag names is read. The memory stays an R, so the garbage
// collector never takes a problem's bytes for one of T's pointers.
func requestInto[T, R any](result *R, call func(result *R) status) (*T, error) {
	type layout struct {
		kind  C.uint8_t
		union T
	}
	if unsafe.Sizeof(*result) != unsafe.Sizeof(layout{}) {
		panic("percentiles: a call's answer isn't of the type that its result holds")
	}
	if err := attempt(func() status { return call(result) }); err != nil {
		return nil, err
	}
	fields := (*layout)(unsafe.Pointer(result))
	if fields.kind != C.percentiles_NothingOrProblem_ok { // Every result has the same two tags.
		return nil, errorOf(*(*C.percentiles_Problem)(unsafe.Pointer(&fields.union)))
	}
	return &fields.union, nil
}

// command is like request, for a call that has no answer.
func command(call func(result *C.percentiles_NothingOrProblem) status) error {
	_, err := request[C.percentiles_Problem](call) // A problem is all that this union holds.
	return err
}

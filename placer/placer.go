// Package placer is the old placer. It lays every service out afresh on the hosts that stay, each
// on the emptiest host that has its devices.
//
// It only checks that the finished layout fits. It doesn't know that a service needs room on its
// new host before the services that are leaving that host have gone.
package placer

import (
	"cmp"
	"slices"
)

// A Host is one machine. Everything else refers to it by its position in a list.
type Host struct {
	MemoryMB int64
	Devices  []string
}

// A Service has one copy running on each of its Hosts.
type Service struct {
	Name     string
	MemoryMB int64
	Devices  []string
	Hosts    []int
}

// A Move takes one copy of a service to another host.
type Move struct {
	Service  string
	From, To int
}

// Filter returns the positions of the hosts that have all of the devices.
func Filter(hosts []Host, devices []string) []int {
	var found []int
	for position, host := range hosts {
		isMissing := func(device string) bool { return !slices.Contains(host.Devices, device) }
		if !slices.ContainsFunc(devices, isMissing) {
			found = append(found, position)
		}
	}
	return found
}

// Drain places the services, largest first, on every host but leaving. It returns the moves that
// lead to that layout, and the names of the services that didn't fit.
func Drain(hosts []Host, services []Service, leaving int) (moves []Move, unplaced []string) {
	free := make([]int64, len(hosts))
	for position, host := range hosts {
		free[position] = host.MemoryMB
	}

	services = slices.Clone(services)
	slices.SortStableFunc(services, func(a, b Service) int {
		return cmp.Compare(b.MemoryMB, a.MemoryMB)
	})

	for _, service := range services {
		candidates := slices.DeleteFunc(Filter(hosts, service.Devices), func(host int) bool {
			return host == leaving || free[host] < service.MemoryMB
		})
		if len(candidates) < len(service.Hosts) {
			unplaced = append(unplaced, service.Name)
			continue
		}

		slices.SortStableFunc(candidates, func(a, b int) int { return cmp.Compare(free[b], free[a]) })
		chosen := candidates[:len(service.Hosts)]
		for _, host := range chosen {
			free[host] -= service.MemoryMB
		}

		// A copy that's already on a chosen host stays there.
		arrivals := without(chosen, service.Hosts)
		for i, from := range without(service.Hosts, chosen) {
			moves = append(moves, Move{Service: service.Name, From: from, To: arrivals[i]})
		}
	}
	return moves, unplaced
}

func without(hosts, excluded []int) []int {
	return slices.DeleteFunc(slices.Clone(hosts), func(host int) bool {
		return slices.Contains(excluded, host)
	})
}

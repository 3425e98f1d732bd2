// The Go side of old_placer.stet, which translates to and from the placer's own types. Stet adds
// its types and a main function to this package.
package main

import "unplug/placer"

func Filter(machines []Machine, devices []string) []Int {
	return placer.Filter(toHosts(machines), devices)
}

func Drain(machines []Machine, instances []Instance, leaving Int) Proposal {
	type start struct {
		service string
		host    int
	}

	// The placer moves each copy at most once, so where a copy starts identifies it.
	instanceAt := map[start]int{}
	for position, instance := range instances {
		instanceAt[start{instance.Service, instance.Host}] = position
	}

	moves, unplaced := placer.Drain(toHosts(machines), toServices(instances), leaving)
	proposal := Proposal{Unplaced: unplaced}
	for _, move := range moves {
		proposal.Moves = append(proposal.Moves, Move{
			Instance: instanceAt[start{move.Service, move.From}],
			From:     move.From,
			To:       move.To,
		})
	}
	return proposal
}

func toHosts(machines []Machine) []placer.Host {
	var hosts []placer.Host
	for _, machine := range machines {
		hosts = append(hosts, placer.Host{MemoryMB: int64(machine.MemoryMb), Devices: machine.Devices})
	}
	return hosts
}

func toServices(instances []Instance) []placer.Service {
	var services []placer.Service
	positions := map[string]int{}
	for _, instance := range instances {
		position, isKnown := positions[instance.Service]
		if !isKnown {
			position = len(services)
			positions[instance.Service] = position
			services = append(services, placer.Service{
				Name:     instance.Service,
				MemoryMB: int64(instance.MemoryMb),
				Devices:  instance.Devices,
			})
		}
		services[position].Hosts = append(services[position].Hosts, instance.Host)
	}
	return services
}
